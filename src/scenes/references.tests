// Setting reference prices, and comparing parts like for like.
import tasks
import server/scenarios { TestClient, kill, start }
import ../main { with_server }
import ./clients {
  Listing, await_benchmarks, buyers_of, close_round, list_part, log_in, round_with, row,
  set_references, with_key,
}
import ./replies { references_shown, seen_by }

with scenarios

fn mcu_parts(family_of_m4_and_m5: Str = "ics/mcu") -> List<Listing> {
  "M1 M2 M3 M4 M5 M6 N1 N2 N3 N4 N5 P J1".words().map(number => match number {
    "M2" => Listing { number, family: "ics/mcu", aliases: ["X2"] }
    "M4" | "M5" => Listing { number, family: family_of_m4_and_m5 }
    "J1" => Listing { number, family: "connectors" }
    else => Listing { number, family: "ics/mcu" }
  })
}

const mcu_references: List<(Text, Text)> = [
  ("M1", "1"),
  ("M2", "2"),
  ("M3", "5"),
  ("M4", "10"),
  ("M5", "20"),
]

// A to E each buy 1,000 of one of M1 to M5, at 0.8 of its reference.
const mcu_rows: List<Text> = [
  row("M1", "0.80"),
  row("M2", "1.60"),
  row("M3", "4.00"),
  row("M4", "8.00"),
  row("M5", "16.00"),
]

data McuCase {
  references: List<(Text, Text)> = mcu_references,
  family_of_m4_and_m5: Text = "ics/mcu",
  files: List<List<Text>> = mcu_rows.map(it => [it]),
}

// Returns the round once it's published, and its members.
fn McuCase.publish(self) -> (Text, List<TestClient>) {
  operator = log_in("operator")
  round = round_with(operator, mcu_parts(@family_of_m4_and_m5))
  expect set_references(operator, round, @references).status() == 200
  members = buyers_of(operator, round, @files)
  close_round(operator, round)
  (round, members)
}

fn expect_fair_answers(e: TestClient, round: Str) {
  expect e.get("{round}/benchmarks").json_at("benchmarks")
    == `[{"scope":{"family":"ics/mcu","basis":"reference"},"companies":5,`
      + `"curve":{"ratio_at_1000":0.8,"exponent":0,"spread_percent":0,"is_size_adjusted":false}}]`
  expect e.get("{round}/report").body
    == `{"currency":"USD","totals":{"spend":16000.00,"part_savings":0.00,"reference_savings":0.00,`
      + `"family_savings":0.00},"parts":[{"part":"M5","pieces":1000,"spend":16000.00,"price":16,`
      + `"reference_price":20,"benchmark":{"scope":{"family":"ics/mcu","basis":"reference"},`
      + `"price":16,"is_size_adjusted":false,"premium_percent":0,"position":"typical",`
      + `"savings":0.00}}]}`
}

// ## Setting references

test "references are matched as purchases are, and can be replaced or removed" {
  with_server(() => {
    operator = log_in("operator")
    (round, other) = (round_with(operator, mcu_parts()), round_with(operator, mcu_parts()))
    ann = buyers_of(operator, round, McuCase {}.files)[4]
    sent: List<(Text, Text)> = [
      ("m1/tr", "1"),
      ("X2", "2"),
      ("M3", "5"),
      ("NOPE", "7"),
      ("M4", "10"),
      ("M5", "99"),
    ]
    expect set_references(operator, round, sent).body == `{"matched":5,"unmatched":["NOPE"]}`
    expect references_shown(ann, round) == "M1=1 M2=2 M3=5 M4=10 M5=99 X2=2"
    expect set_references(operator, round, [("M3", "null")]).int_at("matched") == 1
    expect references_shown(ann, round) == "M1=1 M2=2 M4=10 M5=99 X2=2"
    expect set_references(operator, round, [("M3", "5"), ("M5", "20")]).status() == 200

    kill()
    start([])
    expect references_shown(ann, round) == "M1=1 M2=2 M3=5 M4=10 M5=20 X2=2"
    expect references_shown(ann, other) == ""

    // They apply to what was uploaded before them, and another round's don't.
    expect set_references(operator, other, [("M5", "1")]).status() == 200
    close_round(operator, round)
    expect_fair_answers(ann, round)
  })
}

test "a request may be empty, repeat a price or remove nothing, and every digit is kept" {
  with_server(() => {
    operator = log_in("operator")
    round = round_with(operator, mcu_parts())
    expect set_references(operator, round, []).body == `{"matched":0,"unmatched":[]}`
    sent: List<(Text, Text)> = [
      ("z ", "1"),
      ("M1", "1e-06"),
      ("M2", "1000000"),
      ("", "null"),
      ("x2", "1000000.0"),
      ("M3", "null"),
      ("z ", "2"),
      ("R-10K", "999999.999999"),
    ]

    expect set_references(operator, round, sent).body == `{"matched":5,"unmatched":["z ","","z "]}`
    list_part(operator, round, "M1", ["Z"], family: "ics/mcu")
    expect references_shown(operator, round)
      == "31110K=999999.999999 M1=0.000001 M2=1000000 " + "R10K=999999.999999 X2=1000000 Z=0.000001"
  })
}

test "a refused request changes no reference" {
  with_server(() => {
    operator = log_in("operator")
    round = round_with(operator, mcu_parts())
    expect set_references(operator, round, mcu_references).status() == 200
    ann = buyers_of(operator, round, McuCase {}.files)[4]
    good: (Text, Text) = ("M1", "3")
    expect set_references(ann, round, [good]).status() == 403
    expect set_references(operator, "/rounds/other", [good]).status() == 404
    expect set_references(operator, round, List.filled(10_001, good)).status() == 413
    expect set_references(operator, round, [("M1", "0.0000001")]).status() == 400
    expect operator.post("{round}/references", `{"references":[{"part":"M1"}]}`).status() == 400
    wrong: List<(Text, Text)> = [
      ("M2", "0"),
      ("M2", "-1"),
      ("M2", "1000000.000001"),
      ("M2", "true"),
      ("NOPE", "0"),
      ("m1/tr", "4"),
      ("M1", "null"),
    ]

    for entry in wrong {
      expect set_references(operator, round, [good, entry]).status() == 400
      expect set_references(operator, round, [entry, good]).status() == 400
    }

    close_round(operator, round)
    late = set_references(operator, round, [good])
    expect late.status() == 409 and late.text_at("error") == "closed"
    expect references_shown(ann, round) == "M1=1 M2=2 M3=5 M4=10 M5=20 X2=2"
    expect_fair_answers(ann, round)
  })
}

test "a request that's repeated under its key changes nothing" {
  with_server(() => {
    operator = log_in("operator")
    round = round_with(operator, mcu_parts())
    for (key, price, shown) in [("k1", "1", 1), ("k2", "2", 2), ("k1", "1", 2), ("k3", "1", 1)] {
      expect set_references(with_key(operator, key), round, [("P", price)]).status() == 200
      expect references_shown(operator, round) == "P={shown}"
    }
  })
}

test "references that race with closing are either used or refused, and the report then stays" {
  with_server(() => {
    operator = log_in("operator")
    round = round_with(operator, mcu_parts())
    expect set_references(operator, round, mcu_references[..3]).status() == 200
    e = buyers_of(operator, round, McuCase {}.files)[4]
    statuses = simulate(only: [], () => tasks.map_index(3, i => {
      if i == 2 { return operator.post("{round}/close", "").status() }
      set_references(operator, round, [mcu_references[3 + i]]).status()
    }))

    await_benchmarks(e, round)
    expect statuses[..2].all(status => status is 200 | 409)
    expect seen_by(e, round) == [if statuses[..2] == [200, 200] { "ics/mcu*" } else { "ics/mcu" }]
    report = e.get("{round}/report")
    expect report.contains("reference_price") == (statuses[1] == 200)

    expect set_references(operator, round, [("M5", "null")]).status() == 409
    expect set_references(operator, round_with(operator, mcu_parts()), [("M5", "7")]).status()
      == 200
    kill()
    start([])
    expect e.get("{round}/report").body == report.body
  })
}

// ## Like for like

test "a dear part that's bought at the usual discount is typical" {
  with_server(() => {
    (round, members) = McuCase {}.publish()
    expect_fair_answers(members[4], round)
  })
}

test "an overpriced part has the same premium, however dear it is" {
  (reference, paid, fair, savings) =
    each(("0.10", "0.80", "0.08003", "719.97"), ("100", "800", "80.03", "719970.00"))
  with_server(() => {
    var sixth = McuCase {}
    sixth.references.push(("M6", reference))
    sixth.files.push([row("M6", paid)])
    (round, members) = sixth.publish()
    listed = members[5].get("{round}/benchmarks")
    expect listed.int_at("benchmarks.0.companies") == 6
    expect listed.json_at("benchmarks.0.curve")
      == `{"ratio_at_1000":0.8003,"exponent":0,"spread_percent":3,"is_size_adjusted":false}`

    report = members[5].get("{round}/report")
    expect report.json_at("parts.0.benchmark.price") == fair
    expect report.json_at("parts.0.benchmark.premium_percent") == "899.6"
    expect report.text_at("parts.0.benchmark.position") == "high"
    expect report.json_at("parts.0.benchmark.savings") == savings
    expect report.json_at("totals.reference_savings") == savings
    expect report.json_at("totals.family_savings") == "0.00"
  })
}

test "a like-for-like benchmark is adjusted for order size" {
  with_server(() => {
    files: List<List<Text>> = List.filled_by(5, i => {
      [mcu_rows[i], "PO2,2026-06-01,M{i + 1},4000,piece,{["0.4", "0.8", "2", "4", "8"][i]},USD,"]
    })

    (round, members) = McuCase { files }.publish()
    expect members[4].get("{round}/benchmarks").json_at("benchmarks.0.curve")
      == `{"ratio_at_1000":0.8,"exponent":-0.5,"spread_percent":0,"is_size_adjusted":true}`
    report = members[4].get("{round}/report")
    expect report.int_at("parts.0.pieces") == 5000
    expect report.json_at("parts.0.price") == "9.6"
    expect report.json_at("parts.0.benchmark.price") == "9.6"
    expect report.json_at("parts.0.benchmark.savings") == "0.00"
  })
}

test "parts that are too few to compare like for like are pooled by raw price" {
  with_server(() => {
    (round, members) = McuCase { references: mcu_references[..4] }.publish()
    listed = members[4].get("{round}/benchmarks")
    expect listed.int_at("benchmarks.size") == 1 and listed.int_at("benchmarks.0.companies") == 5
    expect listed.json_at("benchmarks.0.scope") == `{"family":"ics/mcu"}`
    expect listed.json_at("benchmarks.0.curve.price_at_1000") == "3.679"

    (a, e) = (members[0].get("{round}/report"), members[4].get("{round}/report"))
    expect e.json_at("parts.0.benchmark.premium_percent") == "334.9"
    expect e.json_at("totals.family_savings") == "12321.00" and not e.contains("reference_price")
    expect a.json_at("parts.0.benchmark.scope") == `{"family":"ics/mcu"}`
    expect a.json_at("parts.0.benchmark.price") == "3.679"
    expect a.json_at("parts.0.reference_price") == "1"
  })
}

test "a family can have a benchmark of each kind, beside a part's own" {
  with_server(() => {
    files: List<List<Text>> = List.filled_by(5, i => {
      [mcu_rows[i], row("P", "2.00"), row("N{i + 1}", if i == 4 { "30.00" } else { "3.00" })]
    })

    (round, members) = McuCase { references: mcu_references + [("P", "100")], files }.publish()
    listed = members[4].get("{round}/benchmarks")
    expect listed.int_at("benchmarks.size") == 3
    for index, (scope, field, level) in [
      (`{"family":"ics/mcu"}`, "price_at_1000", "3.001"),
      (`{"family":"ics/mcu","basis":"reference"}`, "ratio_at_1000", "0.8"),
      (`{"family":"ics/mcu","part":"P"}`, "price_at_1000", "2"),
    ] {
      expect listed.json_at("benchmarks.{index}.scope") == scope
      expect listed.int_at("benchmarks.{index}.companies") == 5
      expect listed.json_at("benchmarks.{index}.curve.{field}") == level
    }

    report = members[4].get("{round}/report")
    expect [0, 1, 2].map(index => report.text_at("parts.{index}.part")) == ["M5", "P", "N5"]
    expect report.json_at("totals")
      == `{"spend":48000.00,"part_savings":0.00,"reference_savings":0.00,"family_savings":26999.00}`
  })
}

test "a like-for-like pool moves up, keeps to the allowed share, and is only for its family" {
  pieces = each(1000, 5000)
  with_server(() => {
    var split = McuCase { family_of_m4_and_m5: "ics/power" }
    split.files[0] = ["PO1,2026-05-01,M1,{pieces},piece,0.80,USD,"]
    split.files.push([row("J1", "1")])
    (round, members) = split.publish()
    for index, member in members {
      listed = member.get("{round}/benchmarks")
      is_shown = pieces == 1000 and index < 5
      expect listed.int_at("benchmarks.size") == if is_shown { 1 } else { 0 }
      if not is_shown { continue }
      expect listed.json_at("benchmarks.0.scope") == `{"family":"ics","basis":"reference"}`
      expect listed.json_at("benchmarks.0.curve.ratio_at_1000") == "0.8"
    }
  })
}
