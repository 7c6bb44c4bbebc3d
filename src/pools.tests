import ./samples { families, five_and_half, market_of, order_of }

// Each company's orders are given as a family, a part and a number of pieces.
fn pools_of(
  companies: [List<(Family, Text, Pieces)>],
  references: References = Map(),
) -> List<Pool> {
  uploads = companies.map(bought => {
    bought.map(((family, part, pieces)) => order_of(family, part, pieces, 1.0))
  })

  market_of(uploads, references).publishable_pools(five_and_half)
}

// Summarizes the pools when four companies each order 5 of part X in family a/b, and a fifth
// places the given orders.
fn with_fifth(its_orders: List<(Family, Text, Pieces)>) -> List<Text> {
  usual: List<(Family, Text, Pieces)> = [("a/b", "X", 5)]
  pools_of(List.filled(4, usual) + [its_orders])
    .map(pool => "{pool.scope.part else pool.scope.family}: {pool.purchases.size}")
}

test "a part needs enough companies, however many orders they placed" {
  expect pools_of([]) == []
  expect with_fifth([("a/b", "X", 5)]) == ["X: 5"]

  twice: List<(Family, Text, Pieces)> = [("a/b", "X", 5), ("a/b", "X", 5)]
  expect pools_of(List.filled(4, twice)) == []
}

test "a company may supply exactly the allowed share, and not a piece more" {
  expect with_fifth([("a/b", "X", 12), ("a/b", "X", 8)]) == ["X: 6"]
  expect with_fifth([("a/b", "X", 12), ("a/b", "X", 9)]) == []
}

test "thin parts roll up to the narrowest family that can be published" {
  expect with_fifth([("a/b", "Y", 5)]) == ["a/b: 5"]
  expect with_fifth([("a/b/c", "Y", 5)]) == ["a/b: 5"]
  expect with_fifth([("a/d/e", "Y", 5), ("a", "Z", 5)]) == ["a: 6"]
  expect with_fifth([("ab", "Y", 5)]) == []
}

test "a part that one company dominates rolls up too" {
  rival: List<(Family, Text, Pieces)> = [("a", "X", 1), ("a", "Y", 2)]
  expect pools_of([[("a", "X", 9)], rival, rival, rival, rival])
      .map(it => (it.scope, it.purchases.size))
    == [(Scope { family: "a", part: none }, 9)]
}

test "a published part doesn't give cover to one company's thin part" {
  expect with_fifth([("a/b", "X", 5), ("a/b", "Y", 1)]) == ["X: 5"]
}

type PartIndex = Int where 0 <= it < 8
type FewPieces = Int where 1 <= it <= 9

test "each order is in the narrowest pool that covers it, and in no other" (
  companies: [List<(PartIndex, FewPieces)>; 8],
  has_reference: [Bool; 8],
) {
  bought = companies.map(
    its => its.map(((part, pieces)) => (families[part % 4], "P{part}", Pieces(pieces)))
  )
  priced = [0, 1, 2, 3, 4, 5, 6, 7].filter(part => has_reference[part])
  references = Map.of(priced, part => ("P{part}", Reference.units(part + 1)))
  pools = pools_of(bought, references)
  var expected = List.filled(pools.size, List<(Int, Int)>())
  for company, its in bought {
    for (family, part, pieces) in its {
      covering = pools.filter(
        pool => pool.scope.part is none and "{family}/".starts_with("{pool.scope.family}/")
      )
      narrowest = covering
        .filter(pool => pool.scope.basis is none or references.has(part))
        .max_by(pool => (pool.scope.basis is not none, pool.scope.family.size))
      at = pools.find_where(pool => pool.scope.part == part)
        else pools.find_where(pool => narrowest?.scope == pool.scope)
        else continue
      expected[at].push((company, pieces))
    }
  }

  for at, pool in pools {
    expect pool.purchases.map(it => (it.company, Int(it.pieces))).sorted() == expected[at].sorted()
  }
}

test "a part that can't be compared like for like starts again from its own family" {
  thin: List<List<(Family, Text, Pieces)>> =
    List.filled_by(5, i => [("a/b", "P{i}", 5), ("a/c", "Q{i}", 5)])
  references: References = Map.of_pairs([("P0", 1), ("P1", 1), ("Q1", 1), ("Q2", 1)])
  expect pools_of(thin, references).map(it => (it.scope, it.purchases.map(one => one.company)))
    == pools_of(thin).map(it => (it.scope, it.purchases.map(one => one.company)))
  expect pools_of(thin, references).map(it => it.scope.family).sorted() == ["a/b", "a/c"]
}
