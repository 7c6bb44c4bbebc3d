// These tests run the real server on a simulated network, disk and clock.
import json
import sim
import tasks
import server/access_test { Customer }
import server/request_search
import server/scenarios { TestClient, anonymous, as_user, day, kill, start, wait }
import server/two_worlds
import server/verbs { Verbs }
import ./drawn { Bought, Listed }
import ./samples { dated, terms_for }
import ./scenes/clients {
  Buyers, Listing, add_file, buyers_of, close_round, five_buyers, list_part, list_parts, log_in,
  new_member, oldest_two_rounds, open_round, round_with, row, set_references, upload,
}
import ./scenes/replies { seen_by, spends_shown, totals_shown }

with scenarios

const operator_settings: List<Text> = [
  "OPERATOR_NAME=operator",
  "OPERATOR_PASSWORD=operator password",
]

pub fn with_server(scene: fn()) { scenarios.run(main, settings: operator_settings, scene) }

// ## Adding a file

const p_and_q: List<Listing> = [
  Listing { number: "P", family: "ics/mcu" },
  Listing { number: "Q", family: "ics/mcu", reel_size: 2500 },
]

const first_file: List<Text> = ["PO1,2026-02-03,P,1000,piece,2.00,USD,"]
const first_receipt = `{"matched_lines":1,"orders":1,"spend":2000.00,"unmatched_lines":[]}`
const freight: Text = "PO2,2026-05-04,FREIGHT,1,lot,80,USD,"

const three_orders = `{"orders":[{"part":"P","date":"2026-02-03","pieces":1000,"spend":2000.00},`
  + `{"part":"P","date":"2026-05-04","pieces":500,"spend":1100.00},`
  + `{"part":"Q","date":"2026-06-01","pieces":5000,"spend":1000.00}]}`

// Ann uploads one order, and adds two. Returns the round, and Ann.
fn upload_and_add(operator: TestClient) -> (Text, TestClient) {
  (round, ann) = (round_with(operator, p_and_q), new_member(operator, "ann"))
  expect upload(ann, round, first_file).body == first_receipt
  rows = ["PO2,2026-05-04,P,500,piece,2.20,USD,", freight, "PO3,2026-06-01,Q,2,reel,400,EUR,"]
  added = add_file(ann, round, rows)
  expect added.status() == 200
  expect added.body == `{"matched_lines":2,"orders":3,"spend":4100.00,"unmatched_lines":[3]}`
  (round, ann)
}

test "an added file joins the earlier one, and survives a crash" {
  with_server(() => {
    (round, ann) = upload_and_add(log_in("operator"))
    expect ann.get("{round}/purchases").body == three_orders
    kill()
    start([])
    expect ann.get("{round}/purchases").body == three_orders
  })
}

test "the first file can be added too, and a line that's sent twice counts twice" {
  with_server(() => {
    operator = log_in("operator")
    (round, ann) = (round_with(operator, p_and_q), new_member(operator, "ann"))
    expect add_file(ann, round, first_file).body == first_receipt
    expect add_file(ann, round, first_file).body == first_receipt.replace("2000.00", "4000.00")
  })
}

test "an upload replaces every earlier file, and a withdrawal removes them all" {
  is_withdrawn = each(true, false)
  with_server(() => {
    (round, ann) = upload_and_add(log_in("operator"))
    if is_withdrawn {
      expect ann.delete("{round}/purchases").status() == 204
      expect ann.get("{round}/purchases").status() == 404
      expect add_file(ann, round, first_file).body == first_receipt
    } else {
      expect upload(ann, round, first_file).body == first_receipt
    }

    expect ann.get("{round}/purchases").body
      == `{"orders":[{"part":"P","date":"2026-02-03","pieces":1000,"spend":2000.00}]}`
  })
}

// Sends the file both ways, and returns the refusal that both get.
fn refusal_of(client: TestClient, round: Str, rows: [Text]) -> (Int, Text, Text) {
  (added, uploaded) = (add_file(client, round, rows), upload(client, round, rows))
  expect added.status() == uploaded.status() and added.body == uploaded.body
  (added.status(), added.text_at("error"), added.text_at("message"))
}

test "a wrong file is refused as an upload is, and adds nothing" {
  with_server(() => {
    (round, ann) = upload_and_add(log_in("operator"))
    (status, _, message) = refusal_of(ann, round, first_file + ["PO4,2026-07-01,Q,0,piece,1,USD,"])
    expect status == 400 and message.ends_with("line 3")
    expect refusal_of(ann, round, [freight]).0 == 400
    expect ann.get("{round}/purchases").body == three_orders
  })
}

test "whoever can't upload can't add a file" {
  with_server(() => {
    operator = log_in("operator")
    (round, ann) = upload_and_add(operator)
    bo = new_member(operator, "bo")
    expect add_file(bo, round_with(operator, p_and_q), first_file).status() == 200
    expect refusal_of(operator, round, first_file) is (403, "not_a_company", _)
    expect refusal_of(bo, round, first_file) is (409, "year_taken", _)
    expect refusal_of(anonymous(), round, first_file).0 == 401
    expect refusal_of(ann, "/rounds/other", first_file).0 == 404

    close_round(operator, round)
    expect refusal_of(ann, round, first_file) is (409, "closed", _)
    expect ann.get("{round}/purchases").body == three_orders
    expect bo.get("{round}/purchases").status() == 404
  })
}

test "added purchases count toward benchmarks and the report" {
  with_server(() => {
    operator = log_in("operator")
    round = round_with(operator, p_and_q)
    members = buyers_of(operator, round, List.filled(5, first_file))
    for member in members {
      expect add_file(member, round, ["PO2,2026-05-04,P,4000,piece,1.00,USD,"]).status() == 200
    }

    close_round(operator, round)
    expect members[0].get("{round}/benchmarks").json_at("benchmarks")
      == `[{"scope":{"family":"ics/mcu","part":"P"},"companies":5,`
        + `"curve":{"price_at_1000":2,"exponent":-0.5,"spread_percent":0,"is_size_adjusted":true}}]`
    report = members[0].get("{round}/report")
    fields = ["pieces", "spend", "price", "benchmark.price", "benchmark.savings"]
    expect fields.map(it => report.json_at("parts.0.{it}"))
      == ["5000", "6000.00", "1.2", "1.2", "0.00"]
  })
}

test "an order that's split between files is one order, dated by its first line" {
  with_server(() => {
    operator = log_in("operator")
    (round, ann) = (round_with(operator, p_and_q), new_member(operator, "ann"))
    rows: List<Text> = ["PO1,2026-05-04,P,100,piece,1,USD,", "PO2,2026-05-04,P,20,piece,1,USD,"]
    expect upload(ann, round, rows).int_at("orders") == 1
    kill()
    start([])
    expect add_file(ann, round, ["po1,2026-08-01,P,3,piece,1,USD,"]).int_at("orders") == 1

    // This takes PO1 to February, and leaves PO2 in May.
    expect add_file(ann, round, first_file).int_at("orders") == 2
    expect ann.get("{round}/purchases").body
      == `{"orders":[{"part":"P","date":"2026-02-03","pieces":1103,"spend":2103.00},`
        + `{"part":"P","date":"2026-05-04","pieces":20,"spend":20.00}]}`
  })
}

test "a member's files may have 50,000 matched lines in all, until it starts again" {
  set_time_limit(5m)
  with_server(() => {
    operator = log_in("operator")
    (round, ann) = (round_with(operator, p_and_q), new_member(operator, "ann"))
    listings = List.filled_by(50_001, i => Listing { number: "N{i}" })
    for batch in listings.chunks(10_000) { list_parts(operator, round, batch) }

    rows = List.filled_by(50_001, i => row("N{i}", "1"))
    expect upload(ann, round, rows[..30_000]).status() == 200
    added = add_file(ann, round, rows[30_000..50_000] + List.filled(10, freight))
    expect added.int_at("matched_lines") == 20_000 and added.int_at("orders") == 50_000

    refused = add_file(ann, round, rows[50_000..])
    expect refused.status() == 413 and refused.text_at("error") == "too_large"
    expect add_file(ann, round, [row("N50000", "-1")]).status() == 400
    expect ann.get("{round}/purchases").int_at("orders.size") == 50_000

    expect upload(ann, round, first_file).status() == 200
    expect add_file(ann, round, rows[50_000..]).int_at("orders") == 2
  })
}

test "however orders are split between files, they're the same as in one" (bought: [Bought; 6]) {
  rows = drawn.split_rows(bought)
  with_server(() => {
    operator = log_in("operator")
    (round, ann) = (open_round(operator), new_member(operator, "ann"))
    expect upload(ann, round, drawn.whole_rows(bought)).status() == 200
    whole = ann.get("{round}/purchases").body

    files = rows.chunks(1 + Sim.below(rows.size)).map(file => copy file)
    expect upload(ann, round, files[0]).status() == 200
    for file in files[1..] { expect add_file(ann, round, file).status() == 200 }
    expect ann.get("{round}/purchases").body == whole
  })
}

type FileStep = add([Bought; 3]) | add_wrong([Bought; 3]) | replace([Bought; 3]) | withdraw | crash

test "after any history, a member has just what its accepted files held" (steps: [FileStep; 8]) {
  set_time_limit(5m)
  with_server(() => {
    operator = log_in("operator")
    (round, ann) = (open_round(operator), new_member(operator, "ann"))
    var held = List<Bought>()
    for step in steps {
      match step {
        :add(file) => {
          held.extend(file)
          spend = add_file(ann, round, drawn.whole_rows(file)).json_at("spend")
          expect spend.replace(".", "").to_int() == held.sum(it => it.pieces * it.cents)
        }
        :add_wrong(file) => {
          expect add_file(ann, round, drawn.whole_rows(file) + [row("R-10K", "-1")]).status() == 400
        }
        :replace(file) => {
          held = copy file[..]
          expect upload(ann, round, drawn.whole_rows(file)).status() == 200
        }
        :withdraw => {
          expect ann.delete("{round}/purchases").status() == if held.is_empty() { 404 } else { 204 }
          held.clear()
        }
        :crash => {
          kill()
          start([])
        }
      }

      expect totals_shown(ann, round) == Listed.all[..].map(part => {
        own = held.filter(it => it.part == part)
        (own.sum(it => it.pieces), own.sum(it => it.pieces * it.cents))
      })
    }
  })
}

fn pieces_of_p(pieces: Int) -> List<Text> { ["PO1,2026-02-03,P,{pieces},piece,2.00,USD,"] }

test "files that are added at once all count, unless the round closes first" {
  is_closing = each(false, true)
  with_server(() => {
    operator = log_in("operator")
    (round, ann) = (round_with(operator, p_and_q), new_member(operator, "ann"))
    expect upload(ann, round, first_file).status() == 200
    sizes = [1, 20, 300]
    statuses = simulate(only: [], () => tasks.map_index(if is_closing { 4 } else { 3 }, i => {
      if i == 3 { return operator.post("{round}/close", "").status() }
      add_file(ann, round, pieces_of_p(sizes[i])).status()
    }))

    expect statuses[..3].all(status => status == 200 or (is_closing and status == 409))
    added = [0, 1, 2].sum(i => if statuses[i] == 200 { sizes[i] } else { 0 })
    expect ann.get("{round}/purchases").int_at("orders.0.pieces") == 1000 + added
  })
}

test "a file that races with an upload or a withdrawal brings nothing back" {
  is_withdrawn = each(true, false)
  with_server(() => {
    operator = log_in("operator")
    (round, ann) = (round_with(operator, p_and_q), new_member(operator, "ann"))
    expect upload(ann, round, first_file).status() == 200
    (added, _) = simulate(
      only: [],
      () => tasks.all(
        () => add_file(ann, round, pieces_of_p(1)),
        () => if is_withdrawn {
          ann.delete("{round}/purchases")
        } else {
          upload(ann, round, pieces_of_p(20))
        },
      ),
    )

    // The file's receipt says whether it came first.
    left = (if is_withdrawn { 0 } else { 20 })
      + if added.json_at("spend") == "2002.00" { 0 } else { 1 }
    shown = ann.get("{round}/purchases")
    expect if left == 0 { shown.status() == 404 } else { shown.int_at("orders.0.pieces") == left }
  })
}

test "whatever fails, a file is added wholly or not at all, and a retry with its key adds it once" {
  set_time_limit(5m)
  with_server(() => {
    operator = log_in("operator")
    (round, ann) = (round_with(operator, p_and_q), new_member(operator, "ann"))
    expect upload(ann, round, first_file).status() == 200
    before = ann.get("{round}/purchases").body
    rows: List<Text> = ["PO2,2026-05-04,P,500,piece,2.20,USD,", "PO3,2026-06-01,Q,2,reel,400,EUR,"]
    keyed = ann.with_header("idempotency-key", "second-quarter")
    tried = simulate(() => add_file(keyed, round, rows))

    after = ann.get("{round}/purchases").body
    expect after == three_orders or (after == before and tried.end is not :status(200))
    expect add_file(keyed, round, rows).int_at("orders") == 3
    expect ann.get("{round}/purchases").body == three_orders
  })
}

// ## Idempotency keys

const second_file: List<Text> = ["PO2,2026-05-04,P,1000,piece,2.00,USD,"]
const second_receipt = `{"matched_lines":1,"orders":2,"spend":4000.00,"unmatched_lines":[]}`

fn with_key(member: TestClient, key: Str) -> TestClient {
  member.with_header("idempotency-key", key)
}

test "a file that was thrown out counts again under its old key" {
  with_server(() => {
    operator = log_in("operator")
    (round, ann) = (round_with(operator, p_and_q), new_member(operator, "ann"))
    (q1, q2) = (with_key(ann, "q1"), with_key(ann, "q2"))
    for _ in 0..2 {
      expect upload(q1, round, first_file).body == first_receipt
      expect spends_shown(ann, round) == ["2000.00"]
      expect add_file(q2, round, second_file).body == second_receipt
      expect spends_shown(ann, round) == ["2000.00", "2000.00"]
    }

    kill()
    start([])
    retried = add_file(q2, round, second_file)
    expect retried.body == second_receipt and retried.header("x-already-done") == "1"
    other = add_file(q2, round, first_file)
    expect other.status() == 409 and other.text_at("error") == "key_reused"
    expect other.header("x-key-conflict") == "key_reused"
    expect spends_shown(ann, round) == ["2000.00", "2000.00"]

    for _ in 0..2 {
      expect with_key(ann, "q3").delete("{round}/purchases").status() == 204
      expect ann.get("{round}/purchases").status() == 404
      expect add_file(q2, round, second_file).body == first_receipt
      expect spends_shown(ann, round) == ["2000.00"]
    }
  })
}

test "starting again in one round frees no key in another" {
  with_server(() => {
    operator = log_in("operator")
    (round, other) = (round_with(operator, p_and_q), open_round(operator, terms_for(2025)))
    ann = new_member(operator, "ann")
    expect add_file(with_key(ann, "q2"), round, second_file).body == first_receipt
    expect upload(ann, other, dated(2025, [row("R-10K", "1")])).status() == 200
    expect ann.delete("{other}/purchases").status() == 204
    expect add_file(with_key(ann, "q2"), round, second_file).body == first_receipt
    expect ann.get("{round}/purchases").int_at("orders.0.pieces") == 1000
  })
}

test "a file that's sent twice at once under one key counts once, even if it races with an upload" {
  with_server(() => {
    operator = log_in("operator")
    (round, ann) = (round_with(operator, p_and_q), with_key(new_member(operator, "ann"), "q2"))
    statuses = simulate(only: [], () => tasks.map_index(3, i => {
      if i == 0 { return upload(ann, round, first_file).status() }
      add_file(ann, round, second_file).status()
    }))

    expect statuses == [200, 200, 200]
    expect add_file(ann, round, second_file).body == second_receipt
    expect spends_shown(ann, round) == ["2000.00", "2000.00"]
  })
}

test "whatever fails, a retry that overlaps its first try gets a 200 only if the file is saved" {
  set_time_limit(5m)
  with_server(() => {
    operator = log_in("operator")
    (round, ann) = (round_with(operator, p_and_q), with_key(new_member(operator, "ann"), "q2"))
    expect upload(ann, round, first_file).status() == 200
    tries = simulate(() => tasks.map_index(2, _ => add_file(ann, round, second_file)))
    shown = spends_shown(ann, round)
    expect shown == ["2000.00", "2000.00"]
      or (shown == ["2000.00"] and tries.all(it => it.end is not :status(200)))
  })
}

test "a retry gets its first receipt, though more of its lines are in the catalog by now" {
  with_server(() => {
    operator = log_in("operator")
    (round, ann) = (round_with(operator, p_and_q), with_key(new_member(operator, "ann"), "q2"))
    rows = [row("LATE", "1")] + second_file + [freight]
    receipt = first_receipt.replace("[]", "[2,4]")
    expect add_file(ann, round, rows).body == receipt
    list_part(operator, round, "LATE")
    expect add_file(ann, round, rows).body == receipt
    expect spends_shown(ann, round) == ["2000.00"]
  })
}

test "a key is its member's own, and can't be empty" {
  with_server(() => {
    operator = log_in("operator")
    (round, ann, bo) =
      (round_with(operator, p_and_q), new_member(operator, "ann"), new_member(operator, "bo"))
    expect add_file(with_key(ann, "q2"), round, first_file).body == first_receipt
    expect add_file(with_key(bo, "q2"), round, second_file).body == first_receipt
    expect add_file(with_key(bo, " "), round, first_file).text_at("error") == "odd_key"
    expect spends_shown(bo, round) == ["2000.00"]
  })
}

// Adds a file as an earlier version did, which left its key to the library.
fn add_as_before(
  caller: http.SignedIn<Text>,
  request: http.Request,
  id: Str,
  body: http.Body,
) -> http.Response {
  database.write(request, caller, (saved, tx) => {
    file = purchases.read_file(saved, caller, id, tx.now, body.bytes)
    (added, receipt) = purchases.added_to_own(saved, caller, id, file)
    as_before = state.Contribution { orders: added.orders, lines: added.lines }
    saved.contributions.put((caller.id, id), private_rows.Private(caller.id, as_before))
    http.json_of(200, receipt)
  })
}

fn serve_as_before() {
  with saved_state.Store = database.open() {
    http.serve(
      "127.0.0.1",
      8090,
      http.Config {},
      sign_in,
      http.coded_errors,
      router => router.write("POST /rounds/:id/purchases", add_as_before),
      store: database.upkeep(),
    )
  }
}

fn either_version() -> u8 {
  if Env.get("VERSION") != "earlier" { return main() }
  serve_as_before() catch _ { return 1 }
  0
}

test "a key that an earlier version took holds just while its file counts" {
  scenarios.run(either_version, settings: operator_settings, () => {
    operator = log_in("operator")
    (round, ann) = (round_with(operator, p_and_q), new_member(operator, "ann"))
    (q1, q2) = (with_key(ann, "q1"), with_key(ann, "q2"))
    start(["VERSION=earlier"])
    expect add_file(q2, round, second_file).body == first_receipt
    expect add_file(with_key(ann, "both"), round, first_file + pieces_of_p(1)).status() == 200
    start(["VERSION=this"])
    expect ann.delete("{round}/purchases").status() == 204
    start(["VERSION=earlier"])
    expect add_file(q1, round, first_file).body == first_receipt

    start(["VERSION=this"])
    expect add_file(q1, round, first_file).body == first_receipt
    expect add_file(q1, round, second_file).text_at("error") == "key_reused"
    expect add_file(q2, round, second_file).body == second_receipt
    expect add_file(q2, round, second_file).status() == 200
    expect spends_shown(ann, round) == ["2000.00", "2000.00"]
    expect add_file(with_key(ann, "both"), round, first_file + pieces_of_p(1)).status() == 200
    expect spends_shown(ann, round) == ["4002.00", "2000.00"]

    expect upload(q1, round, first_file).body == first_receipt
    expect add_file(q1, round, first_file).status() == 200
    expect spends_shown(ann, round) == ["4000.00"]
  })
}

// A file that got a 200, and hasn't been replaced or withdrawn since.
data Counted { round: Text, key: Text?, pieces: Int, day: Int, receipt: Text }

fn pieces_in(counted: [Counted], round: Str) -> Int {
  counted.filter(it => it.round == round).sum(it => it.pieces)
}

// There are few keys and files, so that they often come again.
test "whatever its key, a file that gets a 200 counts once, until it's thrown out" (
  _seed: sim.Seed,
) {
  set_time_limit(5m)
  with_server(() => {
    operator = log_in("operator")
    paths = [open_round(operator, terms_for(2025)), open_round(operator, terms_for(2026))]
    ann = new_member(operator, "ann")
    var counted = List<Counted>(), today = 0
    for _ in 0..30 {
      (year, pieces) = (sim.one_of([2026, 2026, 2025]), sim.one_of([1, 100]))
      round = paths[year - 2025]
      key: Text? = if Sim.below(4) < 3 { "q{Sim.below(2)}" } else { none }
      sender = key.map(it => with_key(ann, it)) else ann
      rows = ["PO1,{year}-02-03,R-10K,{pieces},piece,1,USD,"]
      same_key = counted.filter(it => key is not none and it.key == key)
      match Sim.below(10) {
        0..=5 => {
          reply = add_file(sender, round, rows)
          if same_key.first_where(it => it.round == round and it.pieces == pieces) is some(first) {
            expect reply.status() == 200 and reply.body == first.receipt
          } else if same_key.any(it => it.day == today) {
            expect reply.status() == 409 and reply.text_at("error") == "key_reused"
          } else {
            counted.push(Counted { round, key, pieces, day: today, receipt: reply.body })
            expect reply.json_at("spend") == "{pieces_in(counted, round)}.00"
          }
        }
        6 => {
          expect upload(sender, round, rows).json_at("spend") == "{pieces}.00"
          counted.retain(it => it.round != round)
          counted.push(Counted { round, key: none, pieces, day: today, receipt: "" })
        }
        7 => {
          status = sender.delete("{round}/purchases").status()
          expect status == if pieces_in(counted, round) > 0 { 204 } else { 404 }
          counted.retain(it => it.round != round)
        }
        8 if today < 5 => {  // The rounds close within a week.
          wait(day)
          today += 1
        }
        else => {
          kill()
          start([])
        }
      }

      for path in paths {
        expect totals_shown(ann, path)[0].0 == pieces_in(counted, path)
      }
    }
  })
}

// ## Secrecy

// Rounds belong to no member, so an open one and a published one are there before any is set up.
// In the published one, each customer has bought a part that's named after it, in a family of its
// own. So its benchmarks and its report have something that the other customer mustn't see.
fn with_rounds(scene: fn()) {
  with_server(() => {
    _ = open_round(log_in("operator"), terms_for(2025))
    Buyers { operator, round, rivals, .. } = five_buyers()
    rows = access_test.names.map(name => row("{name}-part", "2"))
    for index, name in access_test.names {
      list_part(operator, round, "{name}-part", family: name)
      expect upload(new_member(operator, name), round, [rows[index]]).status() == 200
    }

    for rival in rivals { expect upload(rival, round, rows).status() == 200 }
    close_round(operator, round)
    scene()
  })
}

// The next two tests find every route by themselves, starting from these requests.
fn set_up_customer(name: Str) -> Customer {
  operator = log_in("operator")
  (member, spare) = (log_in(name), log_in(name))
  [published, open] = oldest_two_rounds(member) else panic("with_rounds opens two")
  expect set_references(operator, open, [("R-10K", "0.03")]).status() == 200
  expect upload(member, open, dated(2025, [row("R-10K", "0.02")])).status() == 200
  expect add_file(member, open, dated(2025, [row("R-22K", "0.02")])).status() == 200
  expect seen_by(member, published) == ["{name}-part"]
  expect member.get("{published}/report").text_at("parts.0.benchmark.scope.family") == name

  // The member had to join earlier, so a sister company shows how to, and changes its password.
  passwords = json.object().put("password", "{name}2 password").put("new_password", "a better one")
  changed = new_member(operator, "{name}2").put("/me/password", passwords.finish())
  Customer {
    people: [member, as_user("{name}2").with_login(changed)],
    staff: [operator],
    staff_only: [
      "/invitations",
      "/companies/*",
      "POST /rounds",
      "POST /rounds/:id/parts",
      "POST /rounds/:id/references",
      "POST /rounds/:id/close",
    ],
    leavers: [(spare, spare.new_request("POST", "/logout", ""))],
  }
}

test "each route keeps members apart" {
  set_time_limit(5m)

  // An unused invitation works for whoever the operator hands it to. Removing a company would end
  // the sessions that this test goes on to use, so scenes above test who may do that. Everyone
  // reads the same catalog, which here has the customers' names in it.
  access_test.run(with_rounds, set_up_customer, [
    :shared_input("POST /join", "invitation"),
    :shared("GET /rounds/:id/parts"),
    :untested("DELETE /companies/:id"),
  ])
}

test "no sequence of requests breaks a rule" (seed: request_search.Seed) {
  set_time_limit(5m)
  request_search.run(with_rounds, seed, set_up_customer)
}

// two_worlds tries every other route by itself, but can't make up this request.
fn guess_passwords(outsiders: [TestClient]) {
  for outsider in outsiders {
    _ = outsider.put("/me/password", `{"password":"a wrong guess","new_password":"a better one"}`)
  }
}

// Nor can it make up this one for a part that Ann bought.
fn try_references(outsiders: [TestClient], round: Str, part: Text) {
  for outsider in outsiders { _ = set_references(outsider, round, [(part, "1")]) }
}

// Or a file with that part.
fn try_adding(outsiders: [TestClient], round: Str, part: Str) {
  for outsider in outsiders { _ = add_file(outsider, round, [row(part, "1")]) }
}

test "while a round is open, not even the operator can tell that Ann has uploaded" {
  two_worlds.run(with_server, worlds => {
    operator = log_in("operator")
    (ann, bo) = (new_member(operator, "ann"), new_member(operator, "bo"))
    round = open_round(operator)
    _ = worlds.secretly(owner: ann, outsiders: [bo, operator, anonymous()], () => {
      _ = upload(ann, round, [row("R-10K", "0.02")])
      add_file(ann, round, [row("R-10K", "0.04")])
    })

    _ = upload(bo, round, [row("R-10K", "0.03")])
    try_adding([bo, operator, anonymous()], round, "R-10K")
    try_references([bo, operator, anonymous()], round, "R-10K")
    guess_passwords([bo, operator, anonymous()])
  })
}

test "after closing, nobody can tell what Ann paid in a family that has no benchmark" {
  set_time_limit(5m)
  two_worlds.run(with_server, worlds => {
    Buyers { operator, round, ann, rivals } = five_buyers()
    (bo, cy) = (rivals[0], rivals[1])

    // This leaves four chip buyers.
    expect upload(cy, round, [row("R-10K", "0.01")]).status() == 200
    _ = worlds.secretly_either(
      owner: ann,
      outsiders: [bo, operator],
      () => upload(ann, round, [row("R-10K", "0.01"), row("MCU-32", "2")]),
      () => upload(ann, round, [row("MCU-32", "3"), row("R-10K", "0.01")]),
    )
    try_adding([bo, operator], round, "MCU-32")
    try_references([bo, operator], round, "MCU-32")
    close_round(operator, round)
    guess_passwords([bo, operator])
    for outsider in [bo, operator] { _ = outsider.delete("{round}/purchases") }
  })
}

test "a price in a published benchmark can't be told by the operator, or from outside its family" {
  set_time_limit(5m)

  // Ann's price is in a part's benchmark or a family's. Di buys in another family, or a sibling.
  (secret_part, other_part) = each(("R-10K", "C-100N"), ("R-22K", "MCU-32"))
  two_worlds.run(with_server, worlds => {
    Buyers { operator, round, ann, rivals } = five_buyers()
    (di, ed) = (new_member(operator, "di"), new_member(operator, "ed"))
    expect upload(di, round, [row(other_part, "0.02")]).status() == 200

    // Ed did buy the part, but has withdrawn it.
    expect upload(ed, round, [row(secret_part, "0.02")]).status() == 200
    expect ed.delete("{round}/purchases").status() == 204
    _ = worlds.secretly_either(
      owner: rivals[0],  // He has to see a difference, so the price does move a benchmark.
      outsiders: [di, ed, operator],
      () => upload(ann, round, [row(secret_part, "0.013")]),
      () => upload(ann, round, [row(secret_part, "0.017")]),
    )
    close_round(operator, round)
    expect seen_by(di, round).size == 1
    try_adding([di, ed, operator], round, secret_part)
    try_references([di, ed, operator], round, secret_part)
    guess_passwords([di, ed, operator])
    for outsider in [di, ed, operator] { _ = outsider.delete("{round}/purchases") }
  })
}
