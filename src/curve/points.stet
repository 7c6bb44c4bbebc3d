// Turns purchases into the weighted points that a curve is fitted to.
part of curve

data Point { pieces: Pieces, log_size: F64, log_price: F64, weight: Int }

// A company has at least one point. They're sorted by size, and then by price.
data Company { points: List<Point> }

// Of several points at that size, these take the first, which is the cheapest.
fn Company.smallest(self) -> Point { @points[0] }
fn Company.largest(self) -> Point { @points.max_by(it => it.pieces) else panic("it has a point") }

fn price_on(basis: Basis?, purchase: Purchase) -> F64 {
  if basis is none {
    return orders.price_per_piece(purchase.cost, purchase.pieces)
  }

  reference = purchase.reference else panic("only parts with references are pooled like for like")
  orders.ratio_per_piece(purchase.cost, purchase.pieces, reference)
}

// The order of the points can settle a tie, if only by how a sum is rounded. So the companies are
// sorted by what they bought, and never by who they are or who came first.
fn companies_of(purchases: [Purchase], basis: Basis?) -> List<Company> {
  var companies = purchases.group_by(it => it.company).map((_, own) => Company(own, basis))
  companies.sort_by(company => company.points.map(it => (it.pieces, it.log_price, it.weight)))
  companies
}

// Orders of the same size and price make one point, so repeating them all changes not even the
// rounding of a weight.
fn Company.new(own: [Purchase], basis: Basis?) -> Company {
  volume = own.sum(it => i128(it.pieces))
  ranked = own.map(it => (it.pieces, price_on(basis, it).ln())).sorted_by(it => it)
  points = ranked.chunks_by(it => it).map(repeats => {
    (pieces, log_price) = repeats[0]
    weight = order_weight(pieces * repeats.size, volume)
    Point { pieces, log_size: log_size(pieces), log_price, weight }
  })

  Company { points }
}

// The weight that each company has in a fit, however much it buys.
const company_weight = 1_000_000_000_000

// A company's weight is shared among its orders by their pieces. So even if an order is disguised
// as several, they weigh no more than it would have.
fn order_weight(pieces: Pieces, company_volume: i128) -> Int {
  require pieces <= company_volume
  claim result == exact_weight(pieces, company_volume)

  Int(i128(pieces) * company_weight / company_volume)
}

spec fn exact_weight(pieces: Int, company_volume: Int) -> Int {
  if company_volume > 0 { pieces * company_weight / company_volume } else { 0 }
}

pub proof fn splitting_adds_no_weight(shares: [Pieces], company_volume: Int) {
  claim shares.sum(pieces => exact_weight(pieces, company_volume))
    <= exact_weight(shares.sum(), company_volume)
}

// Whether one order is at least twice another, whichever company is left out. Otherwise a slope
// would be noise, or would just trace one company's prices.
fn sizes_vary(companies: [Company]) -> Bool {
  smallest = companies.map(it => it.smallest().pieces)
  largest = companies.map(it => it.largest().pieces)

  // Leaving out any other company changes neither end.
  [smallest.find_min_by(it => it), largest.find_max_by(it => it)].all(left_out => {
    without(smallest, left_out).min() is some(least)
      and without(largest, left_out).max() is some(most)
      and most / 2 >= least
  })
}

// Returns all of the items if there's no position to leave out.
fn without<T: Copy>(items: [T], left_out: Size?) -> List<T> {
  var rest = copy items
  if left_out is some(at) { _ = rest.remove(at) }
  rest
}

fn moments_of(companies: [Company], weight_of: fn(Point) -> F64) -> Moments {
  var sums = Moments()
  for company in companies {
    for point in company.points { sums.add(point.log_size, point.log_price, weight_of(point)) }
  }

  sums
}

// The sums over the points of the company at this position, and over all the others'.
data LeftOut { at: Size, own: Moments, rest: Moments }

fn leave_each_out(companies: [Company], weight_of: fn(Point) -> F64) -> List<LeftOut> {
  everyone = moments_of(companies, weight_of)
  List.filled_by(companies.size, at => {
    own = moments_of(companies[at..at + 1], weight_of)
    LeftOut { at, own, rest: everyone.without(own) }
  })
}
