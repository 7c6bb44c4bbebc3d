// Decides which orders go into which benchmark, and which benchmarks may appear at all.
import ./orders { Cost, Order, Pieces }
import ./parts { Family }
import ./terms { Thresholds }

// What a benchmark is for: one part, or with no `part`, a family's thinly reported parts.
pub data Scope { family: Family, part: Text? }

// One whole order. `company` only tells buyers apart, and doesn't say who they are.
pub data Purchase { company: Int, pieces: Pieces, cost: Cost }

pub data Pool { scope: Scope, purchases: List<Purchase> }

// Counts each company at its first purchase only.
spec fn company_count(purchases: [Purchase]) -> Int {
  last = purchases.last() else return 0
  earlier = purchases[..purchases.size - 1]
  company_count(earlier) + if earlier.any(it => it.company == last.company) { 0 } else { 1 }
}

spec fn volume_of(purchases: [Purchase], company: Int) -> Int {
  purchases.sum(it => if it.company == company { it.pieces } else { 0 })
}

// Enough separate companies contributed, and none supplied more than the allowed share.
pub spec fn meets(purchases: [Purchase], thresholds: Thresholds) -> Bool {
  company_count(purchases) >= thresholds.min_companies and every company: Int {
    volume_of(purchases, company) * 100
      <= purchases.sum(it => it.pieces) * thresholds.max_share_percent
  }
}

// Every company's orders, by part.
pub type Market { by_part: Map<Scope, List<Purchase>>, companies: Int }

pub fn Market.new() -> Market { Market { by_part: Map(), companies: 0 } }

// Call this once for each company.
pub fn Market.add_company(edit self, its_orders: [Order]) {
  for order in its_orders {
    purchase = Purchase { company: @companies, pieces: order.pieces, cost: order.cost }
    @by_part.get_or_insert(Scope { family: order.family, part: order.part }, []).push(purchase)
  }

  @companies += 1
}

// Where a scope's orders go if it's too thinly reported. It's none for a family at the top.
pub fn Scope.broader(self) -> Scope? {
  family = if @part is none { try parts.parent(@family) } else { @family }
  Scope { family, part: none }
}

// `broader` takes one off this.
fn Scope.depth(self) -> Int {
  @family.count("/") + if @part is none { 0 } else { 1 }
}

// Each order ends up in at most one pool. If a family's pool also held its published parts,
// comparing their benchmarks would give away the thinly reported ones.
pub fn Market.publishable_pools(take self, thresholds: Thresholds) -> List<Pool> {
  claim every pool in result { meets(pool.purchases, thresholds) }

  var waiting = take @by_part, pools = List<Pool>()
  deepest = waiting.map((scope, _) => scope.depth()).max() else return []
  for depth in reverse 0..=deepest {
    for scope in waiting.keys().filter(scope => scope.depth() == depth) {
      purchases = waiting.swap_remove(scope) else panic("each key comes once")
      if is_publishable(purchases, thresholds) {
        pools.push(Pool { scope, purchases })
      } else if scope.broader() is some(broader) {
        waiting.get_or_insert(broader, []).append(purchases)
      }
    }
  }

  pools
}

fn is_publishable(purchases: [Purchase], thresholds: Thresholds) -> Bool {
  claim result == meets(purchases, thresholds)

  volumes = volumes_by_company(purchases)
  total = purchases.sum(purchase => i128(purchase.pieces))
  volumes.size >= thresholds.min_companies
    and volumes.all((_, volume) => volume * 100 <= total * thresholds.max_share_percent)
}

pub fn volumes_by_company(purchases: [Purchase]) -> Map<Int, i128> {
  claim result.size == company_count(purchases)
  claim every company: Int {
    (result.get(company) else 0) == volume_of(purchases, company)
  }

  var volumes = Map<Int, i128>()
  for done, purchase in purchases {
    invariant volumes.size == company_count(purchases[..done])
    invariant every company: Int {
      volumes.has(company) == purchases[..done].any(it => it.company == company)
    }

    volumes.get_or_insert(purchase.company, 0) += purchase.pieces
  }

  volumes
}
