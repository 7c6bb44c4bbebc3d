// Adding a file to a member's purchases.
import sim
import tasks
import server/scenarios { TestClient, anonymous, kill, start }
import ../drawn { Bought, Listed }
import ../main { with_server }
import ./clients {
  Listing, add_file, buyers_of, close_round, list_parts, log_in, new_member, open_round, round_with,
  row, upload,
}
import ./replies { totals_shown }

with scenarios

pub const p_and_q: List<Listing> = [
  Listing { number: "P", family: "ics/mcu" },
  Listing { number: "Q", family: "ics/mcu", reel_size: 2500 },
]

pub const first_file: List<Text> = ["PO1,2026-02-03,P,1000,piece,2.00,USD,"]
pub const first_receipt = `{"matched_lines":1,"orders":1,"spend":2000.00,"unmatched_lines":[]}`
pub const freight: Text = "PO2,2026-05-04,FREIGHT,1,lot,80,USD,"

const three_orders = `{"orders":[{"part":"P","date":"2026-02-03","pieces":1000,"spend":2000.00},`
  + `{"part":"P","date":"2026-05-04","pieces":500,"spend":1100.00},`
  + `{"part":"Q","date":"2026-06-01","pieces":5000,"spend":1000.00}]}`

// Ann uploads one order, and adds two. Returns the round, and Ann.
fn upload_and_add(operator: TestClient) -> (Text, TestClient) {
  (round, ann) = (round_with(operator, p_and_q), new_member(operator, "ann"))
  expect upload(ann, round, first_file).body == first_receipt
  rows = ["PO2,2026-05-04,P,500,piece,2.20,USD,", freight, "PO3,2026-06-01,Q,2,reel,400,EUR,"]
  added = add_file(ann, round, rows)
  expect added.status() == 200
  expect added.body == `{"matched_lines":2,"orders":3,"spend":4100.00,"unmatched_lines":[3]}`
  (round, ann)
}

test "an added file joins the earlier one, and survives a crash" {
  with_server(() => {
    (round, ann) = upload_and_add(log_in("operator"))
    expect ann.get("{round}/purchases").body == three_orders
    kill()
    start([])
    expect ann.get("{round}/purchases").body == three_orders
  })
}

test "the first file can be added too, and a line that's sent twice counts twice" {
  with_server(() => {
    operator = log_in("operator")
    (round, ann) = (round_with(operator, p_and_q), new_member(operator, "ann"))
    expect add_file(ann, round, first_file).body == first_receipt
    expect add_file(ann, round, first_file).body == first_receipt.replace("2000.00", "4000.00")
  })
}

test "an upload replaces every earlier file, and a withdrawal removes them all" {
  is_withdrawn = each(true, false)
  with_server(() => {
    (round, ann) = upload_and_add(log_in("operator"))
    if is_withdrawn {
      expect ann.delete("{round}/purchases").status() == 204
      expect ann.get("{round}/purchases").status() == 404
      expect add_file(ann, round, first_file).body == first_receipt
    } else {
      expect upload(ann, round, first_file).body == first_receipt
    }

    expect ann.get("{round}/purchases").body
      == `{"orders":[{"part":"P","date":"2026-02-03","pieces":1000,"spend":2000.00}]}`
  })
}

// Sends the file both ways, and returns the refusal that both get.
fn refusal_of(client: TestClient, round: Str, rows: [Text]) -> (Int, Text, Text) {
  (added, uploaded) = (add_file(client, round, rows), upload(client, round, rows))
  expect added.status() == uploaded.status() and added.body == uploaded.body
  (added.status(), added.text_at("error"), added.text_at("message"))
}

test "a wrong file is refused as an upload is, and adds nothing" {
  with_server(() => {
    (round, ann) = upload_and_add(log_in("operator"))
    (status, _, message) = refusal_of(ann, round, first_file + ["PO4,2026-07-01,Q,0,piece,1,USD,"])
    expect status == 400 and message.ends_with("line 3")
    expect refusal_of(ann, round, [freight]).0 == 400
    expect ann.get("{round}/purchases").body == three_orders
  })
}

test "whoever can't upload can't add a file" {
  with_server(() => {
    operator = log_in("operator")
    (round, ann) = upload_and_add(operator)
    bo = new_member(operator, "bo")
    expect add_file(bo, round_with(operator, p_and_q), first_file).status() == 200
    expect refusal_of(operator, round, first_file) is (403, "not_a_company", _)
    expect refusal_of(bo, round, first_file) is (409, "year_taken", _)
    expect refusal_of(anonymous(), round, first_file).0 == 401
    expect refusal_of(ann, "/rounds/other", first_file).0 == 404

    close_round(operator, round)
    expect refusal_of(ann, round, first_file) is (409, "closed", _)
    expect ann.get("{round}/purchases").body == three_orders
    expect bo.get("{round}/purchases").status() == 404
  })
}

test "added purchases count toward benchmarks and the report" {
  with_server(() => {
    operator = log_in("operator")
    round = round_with(operator, p_and_q)
    members = buyers_of(operator, round, List.filled(5, first_file))
    for member in members {
      expect add_file(member, round, ["PO2,2026-05-04,P,4000,piece,1.00,USD,"]).status() == 200
    }

    close_round(operator, round)
    expect members[0].get("{round}/benchmarks").json_at("benchmarks")
      == `[{"scope":{"family":"ics/mcu","part":"P"},"companies":5,`
        + `"curve":{"price_at_1000":2,"exponent":-0.5,"spread_percent":0,"is_size_adjusted":true}}]`
    report = members[0].get("{round}/report")
    fields = ["pieces", "spend", "price", "benchmark.price", "benchmark.savings"]
    expect fields.map(it => report.json_at("parts.0.{it}"))
      == ["5000", "6000.00", "1.2", "1.2", "0.00"]
  })
}

test "an order that's split between files is one order, dated by its first line" {
  with_server(() => {
    operator = log_in("operator")
    (round, ann) = (round_with(operator, p_and_q), new_member(operator, "ann"))
    rows: List<Text> = ["PO1,2026-05-04,P,100,piece,1,USD,", "PO2,2026-05-04,P,20,piece,1,USD,"]
    expect upload(ann, round, rows).int_at("orders") == 1
    kill()
    start([])
    expect add_file(ann, round, ["po1,2026-08-01,P,3,piece,1,USD,"]).int_at("orders") == 1

    // This takes PO1 to February, and leaves PO2 in May.
    expect add_file(ann, round, first_file).int_at("orders") == 2
    expect ann.get("{round}/purchases").body
      == `{"orders":[{"part":"P","date":"2026-02-03","pieces":1103,"spend":2103.00},`
        + `{"part":"P","date":"2026-05-04","pieces":20,"spend":20.00}]}`
  })
}

test "a member's files may have 50,000 matched lines in all, until it starts again" {
  set_time_limit(5m)
  with_server(() => {
    operator = log_in("operator")
    (round, ann) = (round_with(operator, p_and_q), new_member(operator, "ann"))
    listings = List.filled_by(50_001, i => Listing { number: "N{i}" })
    for batch in listings.chunks(10_000) { list_parts(operator, round, batch) }

    rows = List.filled_by(50_001, i => row("N{i}", "1"))
    expect upload(ann, round, rows[..30_000]).status() == 200
    added = add_file(ann, round, rows[30_000..50_000] + List.filled(10, freight))
    expect added.int_at("matched_lines") == 20_000 and added.int_at("orders") == 50_000

    refused = add_file(ann, round, rows[50_000..])
    expect refused.status() == 413 and refused.text_at("error") == "too_large"
    expect add_file(ann, round, [row("N50000", "-1")]).status() == 400
    expect ann.get("{round}/purchases").int_at("orders.size") == 50_000

    expect upload(ann, round, first_file).status() == 200
    expect add_file(ann, round, rows[50_000..]).int_at("orders") == 2
  })
}

test "however orders are split between files, they're the same as in one" (bought: [Bought; 6]) {
  rows = drawn.split_rows(bought)
  with_server(() => {
    operator = log_in("operator")
    (round, ann) = (open_round(operator), new_member(operator, "ann"))
    expect upload(ann, round, drawn.whole_rows(bought)).status() == 200
    whole = ann.get("{round}/purchases").body

    files = rows.chunks(1 + Sim.below(rows.size)).map(file => copy file)
    expect upload(ann, round, files[0]).status() == 200
    for file in files[1..] { expect add_file(ann, round, file).status() == 200 }
    expect ann.get("{round}/purchases").body == whole
  })
}

type FileStep = add([Bought; 3]) | add_wrong([Bought; 3]) | replace([Bought; 3]) | withdraw | crash

test "after any history, a member has just what its accepted files held" (steps: [FileStep; 8]) {
  set_time_limit(5m)
  with_server(() => {
    operator = log_in("operator")
    (round, ann) = (open_round(operator), new_member(operator, "ann"))
    var held = List<Bought>()
    for step in steps {
      match step {
        :add(file) => {
          held.extend(file)
          spend = add_file(ann, round, drawn.whole_rows(file)).json_at("spend")
          expect spend.replace(".", "").to_int() == held.sum(it => it.pieces * it.cents)
        }
        :add_wrong(file) => {
          expect add_file(ann, round, drawn.whole_rows(file) + [row("R-10K", "-1")]).status() == 400
        }
        :replace(file) => {
          held = copy file[..]
          expect upload(ann, round, drawn.whole_rows(file)).status() == 200
        }
        :withdraw => {
          expect ann.delete("{round}/purchases").status() == if held.is_empty() { 404 } else { 204 }
          held.clear()
        }
        :crash => {
          kill()
          start([])
        }
      }

      expect totals_shown(ann, round) == Listed.all[..].map(part => {
        own = held.filter(it => it.part == part)
        (own.sum(it => it.pieces), own.sum(it => it.pieces * it.cents))
      })
    }
  })
}

pub fn pieces_of_p(pieces: Int) -> List<Text> { ["PO1,2026-02-03,P,{pieces},piece,2.00,USD,"] }

test "files that are added at once all count, unless the round closes first" {
  is_closing = each(false, true)
  with_server(() => {
    operator = log_in("operator")
    (round, ann) = (round_with(operator, p_and_q), new_member(operator, "ann"))
    expect upload(ann, round, first_file).status() == 200
    sizes = [1, 20, 300]
    statuses = simulate(only: [], () => tasks.map_index(if is_closing { 4 } else { 3 }, i => {
      if i == 3 { return operator.post("{round}/close", "").status() }
      add_file(ann, round, pieces_of_p(sizes[i])).status()
    }))

    expect statuses[..3].all(status => status == 200 or (is_closing and status == 409))
    added = [0, 1, 2].sum(i => if statuses[i] == 200 { sizes[i] } else { 0 })
    expect ann.get("{round}/purchases").int_at("orders.0.pieces") == 1000 + added
  })
}

test "a file that races with an upload or a withdrawal brings nothing back" {
  is_withdrawn = each(true, false)
  with_server(() => {
    operator = log_in("operator")
    (round, ann) = (round_with(operator, p_and_q), new_member(operator, "ann"))
    expect upload(ann, round, first_file).status() == 200
    (added, _) = simulate(
      only: [],
      () => tasks.all(
        () => add_file(ann, round, pieces_of_p(1)),
        () => if is_withdrawn {
          ann.delete("{round}/purchases")
        } else {
          upload(ann, round, pieces_of_p(20))
        },
      ),
    )

    // The file's receipt says whether it came first.
    left = (if is_withdrawn { 0 } else { 20 })
      + if added.json_at("spend") == "2002.00" { 0 } else { 1 }
    shown = ann.get("{round}/purchases")
    expect if left == 0 { shown.status() == 404 } else { shown.int_at("orders.0.pieces") == left }
  })
}

test "whatever fails, a file is added wholly or not at all, and a retry with its key adds it once" {
  set_time_limit(5m)
  with_server(() => {
    operator = log_in("operator")
    (round, ann) = (round_with(operator, p_and_q), new_member(operator, "ann"))
    expect upload(ann, round, first_file).status() == 200
    before = ann.get("{round}/purchases").body
    rows: List<Text> = ["PO2,2026-05-04,P,500,piece,2.20,USD,", "PO3,2026-06-01,Q,2,reel,400,EUR,"]
    keyed = ann.with_header("idempotency-key", "second-quarter")
    tried = simulate(() => add_file(keyed, round, rows))

    after = ann.get("{round}/purchases").body
    expect after == three_orders or (after == before and tried.end is not :status(200))
    expect add_file(keyed, round, rows).int_at("orders") == 3
    expect ann.get("{round}/purchases").body == three_orders
  })
}
