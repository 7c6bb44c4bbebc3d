// Decides which orders go into which benchmark, and which benchmarks may appear at all.
part proofs/pools

import ./orders { Cost, Order, Pieces }
import ./parts { Family, Reference }
import ./terms { Thresholds }

// What each price is divided by, so that unlike parts can be compared.
pub type Basis = | reference

// What a benchmark is for, as it's saved and shown. `kind` says what the optional fields mean.
pub data Scope { family: Family, part: Text?, basis: Basis? = none }

// A benchmark is one part's own, or is for a family's thinly reported parts. Those are compared by
// the share of their references that was paid, or else by their raw prices.
pub type Kind = own | like_for_like | raw_price

pub fn Scope.kind(self) -> Kind {
  if @part is not none { :own } else if @basis == :reference { :like_for_like } else { :raw_price }
}

// One whole order. `company` only tells buyers apart, and doesn't say who they are.
// `reference` is its part's, whichever kind of benchmark it goes into.
pub data Purchase { company: Int, pieces: Pieces, cost: Cost, reference: Reference? = none }

// By part number.
pub type References = Map<Text, Reference>

pub data Pool { scope: Scope, purchases: List<Purchase> }

// Counts each company at its first purchase only.
spec fn company_count(purchases: [Purchase]) -> Int {
  last = purchases.last() else return 0
  earlier = purchases[..purchases.size - 1]
  company_count(earlier) + if earlier.any(it => it.company == last.company) { 0 } else { 1 }
}

spec fn volume_of(purchases: [Purchase], company: Int) -> Int {
  purchases.sum(it => if it.company == company { it.pieces } else { 0 })
}

// Enough separate companies contributed, and none supplied more than the allowed share.
pub spec fn meets(purchases: [Purchase], thresholds: Thresholds) -> Bool {
  company_count(purchases) >= thresholds.min_companies and every company: Int {
    volume_of(purchases, company) * 100
      <= purchases.sum(it => it.pieces) * thresholds.max_share_percent
  }
}

// Whether the order is for this part, or for one in or under this family.
pub spec fn Scope.covers(self, order: Order) -> Bool {
  match @part {
    some(part) => order.part == part and order.family == @family
    none => parts.is_within(order.family, @family)
  }
}

// Each purchase is an order in this scope, and is numbered by the upload that has it. If the scope
// is like for like, each has a reference.
spec fn are_from(purchases: [Purchase], scope: Scope, uploads: [List<Order>]) -> Bool {
  every purchase in purchases {
    is_from(purchase, scope, uploads) and (scope.basis is none or purchase.reference is not none)
  }
}

spec fn is_from(purchase: Purchase, scope: Scope, uploads: [List<Order>]) -> Bool {
  0 <= purchase.company < uploads.size and any order in uploads[purchase.company] {
    scope.covers(order) and order.pieces == purchase.pieces and order.cost == purchase.cost
  }
}

// How many of the uploads have an order in this scope.
pub spec fn buyer_count(scope: Scope, uploads: [List<Order>]) -> Int {
  uploads.count(its_orders => its_orders.any(order => scope.covers(order)))
}

// Each purchase is an order of the upload that it's numbered by, with its own part's reference, and
// no order comes twice.
pub spec fn were_uploaded(
  purchases: [Purchase],
  uploads: [List<Order>],
  references: References,
) -> Bool {
  every purchase: Purchase {
    purchases.count_of(purchase) <= times_uploaded(purchase, uploads, references)
  }
}

spec fn times_uploaded(purchase: Purchase, uploads: [List<Order>], references: References) -> Int {
  times_in(purchase, uploads.get(purchase.company) else [], references)
}

spec fn times_in(purchase: Purchase, its_orders: [Order], references: References) -> Int {
  its_orders.count(order => {
    order.pieces == purchase.pieces
      and order.cost == purchase.cost
      and references.get(order.part) == purchase.reference
  })
}

// Every company's orders, by part.
pub type Market {
  by_part: Map<Scope, List<Purchase>>,
  companies: Int,
  pub readonly references: References,
  pub readonly uploads: ProofOnly<List<List<Order>>>,
}
  claim @companies == @uploads.size
  claim every scope, purchases in @by_part { are_from(purchases, scope, @uploads) }
  claim every purchase: Purchase {
    @by_part.values().sum(it => it.count_of(purchase))
      == times_uploaded(purchase, @uploads, @references)
  }

pub fn Market.new(take references: References = Map()) -> Market {
  Market { by_part: Map(), companies: 0, references, uploads: proof_only([]) }
}

// Call this once for each company.
pub fn Market.add_company(edit self, its_orders: [Order]) {
  claim @uploads == old @uploads + [its_orders]

  spec earlier = @uploads
  @uploads = proof_only(@uploads + [its_orders])
  for done, order in its_orders {
    invariant every scope, purchases in @by_part { are_from(purchases, scope, @uploads) }
    invariant every counted: Purchase {
      @by_part.values().sum(it => it.count_of(counted))
        == times_uploaded(counted, earlier, @references)
          + if counted.company == @companies {
            times_in(counted, its_orders[..done], @references)
          } else {
            0
          }
    }

    reference = @references.get(order.part)
    purchase = Purchase { company: @companies, pieces: order.pieces, cost: order.cost, reference }
    @by_part.get_or_insert(Scope { family: order.family, part: order.part }, []).push(purchase)
  }

  @companies += 1
}

// The first family scope that a part's orders try, if they're too thinly reported.
pub fn Scope.own_family(self, basis: Basis?) -> Scope {
  Scope { family: @family, part: none, basis }
}

// Where a scope's orders go if it's too thinly reported. It's none for a family at the top.
pub fn Scope.broader(self) -> Scope? {
  claim if result is some(wider) {
    every order: Order {
      if @covers(order) { wider.covers(order) }
    }
  }

  family = if @part is none { try parts.parent(@family) } else { @family }
  Scope { family, part: none, basis: @basis }
}

// `broader` takes one off this.
fn Scope.depth(self) -> Int {
  @family.count("/") + if @part is none { 0 } else { 1 }
}

// Each order ends up in at most one pool. If a family's pool also held its published parts,
// comparing their benchmarks would give away the thinly reported ones.
pub fn Market.publishable_pools(take self, thresholds: Thresholds) -> List<Pool> {
  claim every pool in result { meets(pool.purchases, thresholds) }
  claim every pool in result { are_from(pool.purchases, pool.scope, old @uploads) }
  claim every pool in result { were_uploaded(pool.purchases, old @uploads, old @references) }
  claim every pool in result {
    company_count(pool.purchases) <= buyer_count(pool.scope, old @uploads)
  } by {
    companies_are_buyers(pool.purchases, pool.scope, old @uploads)
  }

  claim every purchase: Purchase {
    result.sum(pool => pool.purchases.count_of(purchase))
      <= times_uploaded(purchase, old @uploads, old @references)
  }

  uploads = @uploads
  var by_part = take @by_part
  var pools = take_own_pools(edit by_part, thresholds, uploads)
  pools.append(take_family_pools(edit by_part, :reference, thresholds, uploads))
  pools.append(take_family_pools(edit by_part, none, thresholds, uploads))
  prove every purchase: Purchase {
    times_pooled(purchase, pools) <= times_held(purchase, old @by_part, [])
  }

  pools
}

// Takes out of `by_part` the purchases of each part that meets the thresholds by itself.
fn take_own_pools(
  edit by_part: Map<Scope, List<Purchase>>,
  thresholds: Thresholds,
  uploads: ProofOnly<List<List<Order>>>,
) -> List<Pool> {
  proved require are_in_scope(by_part, [], uploads)
  claim every pool in result { meets(pool.purchases, thresholds) }
  claim only_moved(old by_part, by_part, result, uploads)

  var pools = List<Pool>()
  for scope, edit purchases in by_part {
    invariant only_moved(old by_part, by_part, pools, uploads)

    if Tally(purchases).is_enough(thresholds) {
      pools.push(Pool { scope, purchases: replace(edit purchases, []) })
    }
  }

  pools
}

// The thin parts that have reached a family. Each keeps its own purchases, since it may have to go
// back. `tried` of them failed together in a narrower family, so only more are worth trying.
data Group { parts: List<Pool> = [], tried: Size = 0 }

// Moves the parts that can be compared on this basis up through their families, until they meet the
// thresholds together. Those that never do are left in `by_part`, in the places that they had.
fn take_family_pools(
  edit by_part: Map<Scope, List<Purchase>>,
  basis: Basis?,
  thresholds: Thresholds,
  uploads: ProofOnly<List<List<Order>>>,
) -> List<Pool> {
  proved require are_in_scope(by_part, [], uploads)
  claim every pool in result { meets(pool.purchases, thresholds) }
  claim only_moved(old by_part, by_part, result, uploads)

  spec before = by_part

  var waiting = Map<Scope, Group>(), pools = List<Pool>()
  for scope, edit purchases in by_part {
    invariant only_set_aside(by_part, waiting, pools, before, uploads)

    if purchases.is_empty() { continue }  // They're already in a pool.
    if basis is not none and purchases.any(it => it.reference is none) { continue }
    thin = Pool { scope, purchases: replace(edit purchases, []) }
    waiting.get_or_insert(scope.own_family(basis), Group {}).parts.push(thin)
  }

  deepest = waiting.map((scope, _) => scope.depth()).max() else return []
  for depth in reverse 0..=deepest {
    invariant only_set_aside(by_part, waiting, pools, before, uploads)
    invariant every pool in pools { meets(pool.purchases, thresholds) }

    for scope in waiting.filter_map((it, _) => if it.depth() == depth { it } else { none }) {
      invariant only_set_aside(by_part, waiting, pools, before, uploads)
      invariant every pool in pools { meets(pool.purchases, thresholds) }

      group = waiting.swap_remove(scope) else panic("each key comes once")
      if group.parts.size > group.tried and are_enough_together(group.parts, thresholds) {
        purchases = purchases_in(group.parts)
        prove are_from(purchases, scope, uploads)
        pools.push(Pool { scope, purchases })
      } else if scope.broader() is some(broader) {
        prove every thin in group.parts { are_from(thin.purchases, broader, uploads) }
        edit joined = waiting.get_or_insert(broader, Group {})
        joined.tried = group.parts.size
        joined.parts.append(take group.parts)
      } else {
        put_back(edit by_part, group.parts, uploads)
      }
    }
  }

  prove every purchase: Purchase {
    times_held(purchase, by_part, pools) <= times_held(purchase, before, [])
  }

  pools
}

fn purchases_in(pools: [Pool]) -> List<Purchase> {
  claim every purchase: Purchase { result.count_of(purchase) == times_pooled(purchase, pools) }
  claim every purchase in result {
    any pool in pools { pool.purchases.has(purchase) }
  }

  pools.flat_map(it => it.purchases)
}

fn put_back(
  edit by_part: Map<Scope, List<Purchase>>,
  thin_parts: [Pool],
  uploads: ProofOnly<List<List<Order>>>,
) {
  proved require are_in_scope(by_part, thin_parts, uploads)
  claim are_in_scope(by_part, [], uploads)
  claim every purchase: Purchase {
    times_held(purchase, by_part, []) == times_held(purchase, old by_part, thin_parts)
  }

  for thin in thin_parts { by_part.get_or_insert(thin.scope, []).extend(thin.purchases) }
}

// This doesn't join the purchases, which would copy them at every level of their families.
fn are_enough_together(thin_parts: [Pool], thresholds: Thresholds) -> Bool {
  claim result == meets(thin_parts.flat_map(it => it.purchases), thresholds)

  var tally = Tally([])
  for done, thin in thin_parts {
    invariant tally.counted == thin_parts[..done].flat_map(it => it.purchases)

    tally.add_all(thin.purchases)
  }

  tally.is_enough(thresholds)
}

// The pieces that were bought by each company, and in all.
pub type Tally { volumes: Map<Int, i128>, total: i128, counted: ProofOnly<List<Purchase>> }
  claim @volumes.size == company_count(@counted)
  claim every company: Int {
    (@volumes.get(company) else 0) == volume_of(@counted, company)
  }
  claim every company: Int {
    @volumes.has(company) == @counted.any(it => it.company == company)
  }
  claim @total == @counted.sum(it => it.pieces)

pub fn Tally.new(purchases: [Purchase]) -> Tally {
  claim result.counted == purchases

  var tally = Tally { volumes: Map(), total: 0, counted: proof_only([]) }
  tally.add_all(purchases)
  tally
}

fn Tally.add_all(edit self, purchases: [Purchase]) {
  claim @counted == old @counted + purchases

  for done, purchase in purchases {
    invariant @counted == old @counted + purchases[..done]

    @volumes.get_or_insert(purchase.company, 0) += purchase.pieces
    @total += purchase.pieces
    @counted = proof_only(@counted + [purchase])
  }
}

pub fn Tally.companies(self) -> Int { @volumes.size }

fn Tally.is_enough(self, thresholds: Thresholds) -> Bool {
  claim result == meets(@counted, thresholds)

  @companies() >= thresholds.min_companies
    and @volumes.all((_, volume) => volume * 100 <= @total * thresholds.max_share_percent)
}
