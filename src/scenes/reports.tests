// What a member's report says of its prices.
import server/scenarios { TestClient }
import ../drawn { Bought }
import ../main { with_server }
import ../samples { dated, terms_asking, terms_for }
import ./clients {
  Buyers, buyers_of, close_round, five_buyers, log_in, new_member, open_round, row, upload,
}
import ./replies { seen_by }

with scenarios

test "a member learns where it overpays, in the round's currency" {
  with_server(() => {
    Buyers { operator, round, .. } = five_buyers()
    di = new_member(operator, "di")
    rows = [row("MCU-32", "2"), "PO2,2026-03-01,311-10K-ND,1,reel,800,EUR,1000"]
    expect upload(di, round, rows).status() == 200
    expect di.get("{round}/report").text_at("error") == "not_published"
    close_round(operator, round)

    reply = di.get("{round}/report")
    expect reply.json_at("totals")
      == `{"spend":3000.00,"part_savings":990.00,"reference_savings":0.00,"family_savings":0.00}`
    expect reply.text_at("parts.0.part") == "R-10K"
    expect reply.text_at("parts.0.benchmark.position") == "high"
    expect reply.text_at("parts.1.benchmark.position") == "typical"
  })
}

// A company for each entry buys chips, in orders of so many pieces at a price, each on its own day.
// Returns the round once it's published, and its members.
fn chip_round(purchases: List<List<(Int, F64)>>) -> (Text, List<TestClient>) {
  operator = log_in("operator")
  round = open_round(operator, terms_asking(5, 90))
  files = purchases.map(own => {
    List.filled_by(own.size, i => ",2026-05-0{i + 1},MCU-32,{own[i].0},piece,{own[i].1},USD,")
  })

  members = buyers_of(operator, round, files)
  close_round(operator, round)
  (round, members)
}

fn position_of(member: TestClient, round: Str) -> Text {
  member.get("{round}/report").text_at("parts.0.benchmark.position")
}

// The position, the premium and the savings of the member's first part.
fn verdict_for(member: TestClient, round: Str) -> (Text, Text, Text) {
  (report, found) = (member.get("{round}/report"), "parts.0.benchmark")
  (
    report.text_at("{found}.position"),
    report.json_at("{found}.premium_percent"),
    report.json_at("{found}.savings"),
  )
}

test "a buyer in a shortage is counted, and is told that its price was high" {
  with_server(() => {
    (round, members) = chip_round([
      [(1000, 1.0)],
      [(4000, 1.1)],
      [(5000, 1.0)],
      [(5000, 0.95)],
      [(8000, 0.8)],
      [(100, 10.0)],
    ])

    expect members[0].get("{round}/benchmarks").int_at("benchmarks.0.companies") == 6
    expect position_of(members[5], round) == "high"
    expect position_of(members[0], round) == "typical"
  })
}

test "a wild price at a size of its own is the one that's called high or low" {
  cases: List<(List<(Int, F64)>, Text)> = [
    ([(10, 10.0)], "high"),
    ([(10, 10.0), (20, 8.0), (50, 6.0)], "high"),
    ([(100_000, 0.2)], "low"),
  ]

  (wild, position) = each(cases)
  with_server(() => {
    (round, members) = chip_round([
      [(2000, 1.05)],
      [(3000, 0.9)],
      [(4000, 1.1)],
      [(5000, 0.95)],
      [(6000, 1.0)],
      wild,
    ])

    expect position_of(members[5], round) == position
    expect position_of(members[4], round) == "typical"
  })
}

test "a steep curve that the companies agree on is found, and they're all typical" {
  with_server(() => {
    (round, members) = chip_round([
      [(100, 3.162278)],
      [(400, 1.581139)],
      [(1000, 1.0)],
      [(2500, 0.632456)],
      [(10_000, 0.316228)],
      [(40_000, 0.158114)],
    ])

    expect members[0].get("{round}/benchmarks").json_at("benchmarks.0.curve")
      == `{"price_at_1000":1,"exponent":-0.5,"spread_percent":0,"is_size_adjusted":true}`
    expect members.all(member => position_of(member, round) == "typical")
  })
}

test "members who also bought samples aren't all told that their prices are low" {
  with_server(() => {
    production = [(9000, 1.1), (9500, 1.05), (10_000, 1.0), (10_500, 0.95), (11_000, 0.9)]
    (round, members) = chip_round(production.map(order => [(10, 3.0), order]))
    expect members.map(member => position_of(member, round))
      == ["high", "typical", "typical", "typical", "low"]
  })
}

test "a curve's rounding can show as savings" {
  with_server(() => {
    (round, members) = chip_round(List.filled(5, [(1_000_000, 10.004)]))
    expect members[0].get("{round}/benchmarks").json_at("benchmarks.0.curve.price_at_1000") == "10"
    expect verdict_for(members[0], round) == ("typical", "0", "4000.00")
  })
}

test "a flat curve still gives a position and savings" {
  var purchases: List<List<(Int, F64)>> = List.filled(5, [(10_000, 0.5)])
  purchases[0].extend([(10, 4.0), (100, 2.0), (1000, 1.0)])
  with_server(() => {
    (round, members) = chip_round(purchases)
    listed = members[0].get("{round}/benchmarks")
    expect listed.json_at("benchmarks.0.curve.price_at_1000") == "0.5004"
    expect listed.json_at("benchmarks.0.curve.is_size_adjusted") == "false"
    expect verdict_for(members[0], round) == ("high", "12.2", "680.56")
  })
}

test "a repeat order doesn't move a benchmark" {
  (repeater, times) = (each(0, 3), each(1..=4))
  purchases = List.filled_by(6, company => {
    List.filled(if company == repeater { times } else { 1 }, (1000, [1.0, 3.0][company / 3]))
  })

  with_server(() => {
    (round, members) = chip_round(purchases)
    expect members[5].get("{round}/benchmarks").json_at("benchmarks.0.curve")
      == `{"price_at_1000":1.732,"exponent":0,"spread_percent":73,"is_size_adjusted":false}`
    expect members[5].get("{round}/report").json_at("totals.part_savings") == "1268.00"
  })
}

test "splitting an order across a hundred lines changes nobody's results" {
  with_server(() => {
    Buyers { operator, ann, rivals, .. } = five_buyers()
    bo = rivals[0]
    split = List.filled_by(100, i => "PO{i % 7},2026-0{5 + i / 20}-01,MCU-32,10,piece,2.3,USD,")
    whole: List<Text> = [row("MCU-32", "2.3")]
    var results = List<List<Text>>()
    for (year, rows) in [(2025, split), (2024, whole)] {
      round = open_round(operator, terms_for(year))
      expect upload(ann, round, dated(year, rows)).status() == 200
      for other in rivals {
        expect upload(other, round, dated(year, [row("MCU-32", "2")])).status() == 200
      }

      close_round(operator, round)
      expect seen_by(bo, round) == ["MCU-32"]
      results.push(
        [ann, bo].map(it => it.get("{round}/benchmarks").body + it.get("{round}/report").body)
      )
    }

    expect results[0] == results[1]
  })
}

test "however the members split and shuffle their files, they get the same curves and reports" (
  bought: [[Bought; 4]; 6],
) {
  set_time_limit(5m)

  // With this, there's always a benchmark to compare.
  usual = Bought { part: :mcu32, month: 5, pieces: 5000, cents: 50 }
  with_server(() => {
    operator = log_in("operator")
    members = List.filled_by(bought.size, i => new_member(operator, "buyer{i}"))
    var replies = List<List<Text>>()
    for (year, is_split) in [(2026, false), (2025, true)] {
      round = open_round(operator, terms_asking(5, 90, year))
      for index, own in bought {
        orders = own[..] + [usual]
        rows = if is_split { drawn.split_rows(orders) } else { drawn.whole_rows(orders) }
        expect upload(members[index], round, dated(year, rows)).status() == 200
      }

      close_round(operator, round)
      expect seen_by(members[0], round).has("MCU-32")
      replies.push(members.flat_map(member => {
        ["purchases", "benchmarks", "report"].map(route => {
          member.get("{round}/{route}").body.replace("\"date\":\"{year}-", `"date":"YEAR-`)
        })
      }))
    }

    expect replies[0] == replies[1]
  })
}
