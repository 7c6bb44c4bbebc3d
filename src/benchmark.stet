// All that a round reveals of its purchases. It has no names, no volumes and no single prices.
import ./curve { Curve }
import ./orders { Order }
import ./pools { Market, Scope }
import ./terms { Thresholds }

pub data Benchmark { scope: Scope, companies: Int, curve: Curve }

// It names enough companies, and no more than uploaded an order that it covers.
pub spec fn Benchmark.has_enough_buyers(
  self,
  uploads: [List<Order>],
  thresholds: Thresholds,
) -> Bool {
  thresholds.min_companies <= @companies <= pools.buyer_count(@scope, uploads)
}

pub fn all_for(take market: Market, thresholds: Thresholds) -> List<Benchmark> {
  claim before curve.fit(purchases, _) { pools.meets(purchases, thresholds) }
  claim before curve.fit(purchases, _) {
    pools.were_uploaded(purchases, old market.uploads, old market.references)
  }

  claim every made in result { made.has_enough_buyers(old market.uploads, thresholds) }

  // Each curve comes from its own pool alone, so it says nothing of prices in other families.
  spec publishable = (old market).publishable_pools(thresholds)
  claim every made in result {
    any pool in publishable {
      made.scope == pool.scope
        and identical(made.curve, curve.fit(pool.purchases, pool.scope.basis))
    }
  }

  var benchmarks = market.publishable_pools(thresholds).map(pool => Benchmark {
    scope: pool.scope,
    companies: pools.Tally(pool.purchases).companies(),
    curve: curve.fit(pool.purchases, pool.scope.basis),
  })

  // The pools are in an order that hints at which parts the first company bought.
  benchmarks.sort_by(it => (it.scope.family[..], it.scope.part else "", it.scope.basis is not none))
  benchmarks
}
