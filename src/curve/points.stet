// Turns purchases into the weighted points that a curve is fitted to.
part of curve

data Point { company: Int, pieces: Pieces, log_size: F64, log_price: F64, weight: Int }

fn price_on(basis: Basis?, purchase: Purchase) -> F64 {
  if basis is none {
    return orders.price_per_piece(purchase.cost, purchase.pieces)
  }

  reference = purchase.reference else panic("only parts with references are pooled like for like")
  orders.ratio_per_piece(purchase.cost, purchase.pieces, reference)
}

// The order of the points can settle a tie, if only by how a sum is rounded. So the companies are
// sorted by what they bought, and never by who they are or who came first.
fn points_of(purchases: [Purchase], basis: Basis?) -> List<Point> {
  var by_company = purchases.group_by(it => it.company).map((_, own) => company_points(own, basis))
  by_company.sort_by(own => own.map(it => (it.pieces, it.log_price, it.weight)))
  by_company.flat_map(own => own)
}

// Orders of the same size and price make one point, so repeating them all changes not even the
// rounding of a weight. The points are sorted by size, and then by price.
fn company_points(own: [Purchase], basis: Basis?) -> List<Point> {
  volume = own.sum(it => i128(it.pieces))
  ranked = own.map(it => (it.pieces, price_on(basis, it).ln())).sorted_by(it => it)
  ranked.chunks_by(it => it).map(repeats => {
    (pieces, log_price) = repeats[0]
    weight = order_weight(pieces * repeats.size, volume)
    Point { company: own[0].company, pieces, log_size: log_size(pieces), log_price, weight }
  })
}

// The weight that each company has in a fit, however much it buys.
const company_weight = 1_000_000_000_000

// A company's weight is shared among its orders by their pieces. So even if an order is disguised
// as several, they weigh no more than it would have.
fn order_weight(pieces: Pieces, company_volume: i128) -> Int {
  require pieces <= company_volume
  claim result == exact_weight(pieces, company_volume)

  Int(i128(pieces) * company_weight / company_volume)
}

spec fn exact_weight(pieces: Int, company_volume: Int) -> Int {
  if company_volume > 0 { pieces * company_weight / company_volume } else { 0 }
}

pub proof fn splitting_adds_no_weight(shares: [Pieces], company_volume: Int) {
  claim shares.sum(pieces => exact_weight(pieces, company_volume))
    <= exact_weight(shares.sum(), company_volume)
}

// Whether one order is at least twice another, whichever company is left out. Otherwise a slope
// would be noise, or would just trace one company's prices.
fn sizes_vary(points: [Point]) -> Bool {
  smallest = points.min_by(point => point.pieces) else return false
  largest = points.max_by(point => point.pieces) else return false
  [smallest.company, largest.company].all(left_out => {
    sizes = points.filter(it => it.company != left_out).map(it => it.pieces)
    sizes.min() is some(least) and sizes.max() is some(most) and most / 2 >= least
  })
}
