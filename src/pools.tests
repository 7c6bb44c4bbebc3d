import ./samples { order_of }

const three_and_half = Thresholds { min_companies: 3, max_share_percent: 50 }

// Each company's orders are given as a family, a part and a number of pieces.
fn pools_of(companies: [List<(Family, Text, Pieces)>]) -> List<Pool> {
  var market = Market()
  for bought in companies {
    market.add_company(bought.map(((family, part, pieces)) => order_of(family, part, pieces, 1.0)))
  }

  market.publishable_pools(three_and_half)
}

fn summary_of(companies: [List<(Family, Text, Pieces)>]) -> List<Text> {
  pools_of(companies)
    .map(pool => "{pool.scope.part else pool.scope.family}: {pool.purchases.size}")
    .sorted()
}

test "a part needs enough companies, however many orders they placed" {
  expect summary_of([]) == []
  expect summary_of([[("a", "X", 5)], [("a", "X", 5)], [("a", "X", 5)]]) == ["X: 3"]
  expect summary_of([[("a", "X", 5), ("a", "X", 5)], [("a", "X", 5), ("a", "X", 5)]]) == []
}

test "a company may supply exactly the allowed share, and not a piece more" {
  expect summary_of([[("a", "X", 60), ("a", "X", 40)], [("a", "X", 50)], [("a", "X", 50)]])
    == ["X: 4"]
  expect summary_of([[("a", "X", 60), ("a", "X", 41)], [("a", "X", 50)], [("a", "X", 50)]]) == []
}

test "thin parts roll up to the narrowest family that can be published" {
  expect summary_of([[("a/b", "X", 5)], [("a/b", "Y", 5)], [("a/b", "Z", 5)]]) == ["a/b: 3"]
  expect summary_of([[("a/b/c", "X", 5)], [("a/d", "Y", 5)], [("a", "Z", 5)]]) == ["a: 3"]
  expect summary_of([[("a", "X", 5)], [("a", "Y", 5)], [("ab", "Z", 5)]]) == []
}

test "a part that one company dominates rolls up too" {
  expect summary_of([[("a", "X", 9)], [("a", "X", 1)], [("a", "X", 1), ("a", "Y", 8)]]) == ["a: 4"]
}

test "a published part doesn't give cover to one company's thin part" {
  expect summary_of([[("a", "X", 9)], [("a", "X", 9)], [("a", "X", 9), ("a", "Y", 1)]]) == ["X: 3"]
}

type PartIndex = Int where 0 <= it < 8
type FewPieces = Int where 1 <= it <= 9
const families: List<Family> = ["a", "a/b", "a/b/c", "a/d"]

test "each order is in the narrowest pool that covers it, and in no other" (
  companies: [List<(PartIndex, FewPieces)>; 5],
) {
  bought = companies.map(
    its => its.map(((part, pieces)) => (families[part % 4], "P{part}", Pieces(pieces)))
  )
  pools = pools_of(bought)
  var expected = List.filled(pools.size, List<(Int, Int)>())
  for company, its in bought {
    for (family, part, pieces) in its {
      covering = pools.filter(
        pool => pool.scope.part is none and "{family}/".starts_with("{pool.scope.family}/")
      )
      narrowest = covering.max_by(pool => pool.scope.family.size)
      at = pools.find_where(pool => pool.scope.part == part)
        else pools.find_where(pool => narrowest?.scope == pool.scope)
        else continue
      expected[at].push((company, pieces))
    }
  }

  for at, pool in pools {
    expect pool.purchases.map(it => (it.company, Int(it.pieces))).sorted() == expected[at].sorted()
  }
}
