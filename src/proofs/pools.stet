// What only the proofs in pools.stet need.
part of pools

// Pooling the parts in `before` has invented no purchase, repeated none, and put none in a scope
// that isn't its own.
spec fn only_moved(
  before: Map<Scope, List<Purchase>>,
  by_part: Map<Scope, List<Purchase>>,
  pools: [Pool],
  uploads: [List<Order>],
) -> Bool {
  are_in_scope(by_part, pools, uploads) and every purchase: Purchase {
    times_held(purchase, by_part, pools) <= times_held(purchase, before, [])
  }
}

// The same, while some of the parts wait for a family's pool.
spec fn only_set_aside(
  by_part: Map<Scope, List<Purchase>>,
  waiting: Map<Scope, Group>,
  pools: [Pool],
  before: Map<Scope, List<Purchase>>,
  uploads: [List<Order>],
) -> Bool {
  are_in_scope(by_part, pools, uploads)
    and (every scope, group in waiting {
      every thin in group.parts {
        are_from(thin.purchases, thin.scope, uploads) and are_from(thin.purchases, scope, uploads)
      }
    })
    and every purchase: Purchase {
      times_held(purchase, by_part, pools)
          + waiting.values().sum(group => times_pooled(purchase, group.parts))
        <= times_held(purchase, before, [])
    }
}

spec fn are_in_scope(
  waiting: Map<Scope, List<Purchase>>,
  pools: [Pool],
  uploads: [List<Order>],
) -> Bool {
  (every scope, purchases in waiting { are_from(purchases, scope, uploads) })
    and every pool in pools { are_from(pool.purchases, pool.scope, uploads) }
}

spec fn times_held(purchase: Purchase, waiting: Map<Scope, List<Purchase>>, pools: [Pool]) -> Int {
  waiting.values().sum(it => it.count_of(purchase)) + times_pooled(purchase, pools)
}

spec fn times_pooled(purchase: Purchase, pools: [Pool]) -> Int {
  pools.sum(pool => pool.purchases.count_of(purchase))
}

proof fn companies_are_buyers(purchases: [Purchase], scope: Scope, uploads: [List<Order>]) {
  require are_from(purchases, scope, uploads)
  claim company_count(purchases) <= buyer_count(scope, uploads)

  pigeonhole(companies_in(purchases), company => company, buyers_in(scope, uploads))
}

spec fn companies_in(purchases: [Purchase]) -> [Int] {
  claim result.size == company_count(purchases) and result.all_distinct(company => company)
  claim every company in result { purchases.any(it => it.company == company) }

  last = purchases.last() else return []
  earlier = purchases[..purchases.size - 1]
  is_repeat = earlier.any(it => it.company == last.company)
  companies_in(earlier) + if is_repeat { [] } else { [last.company] }
}

spec fn buyers_in(scope: Scope, uploads: [List<Order>]) -> [Int] {
  claim result.size == buyer_count(scope, uploads)
  claim every company, its_orders in uploads {
    if its_orders.any(order => scope.covers(order)) { result.has(company) }
  }

  last = uploads.last() else return []
  earlier = uploads[..uploads.size - 1]
  buyers_in(scope, earlier)
    + if last.any(order => scope.covers(order)) { [earlier.size] } else { [] }
}
