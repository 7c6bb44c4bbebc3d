// These tests run the real server on a simulated network, disk and clock.
import json
import sim
import tasks
import server/access_test { Customer }
import server/request_search
import server/scenarios { TestClient, anonymous, as_user, day, kill, start, wait }
import server/two_worlds
import server/verbs { Verbs }
import ./samples { dated, terms_for }
import ./scenes/added_files { first_file, first_receipt, freight, p_and_q, pieces_of_p }
import ./scenes/clients {
  Buyers, add_file, close_round, five_buyers, list_part, log_in, new_member, oldest_two_rounds,
  open_round, round_with, row, set_references, upload,
}
import ./scenes/replies { seen_by, spends_shown, totals_shown }

with scenarios

const operator_settings: List<Text> = [
  "OPERATOR_NAME=operator",
  "OPERATOR_PASSWORD=operator password",
]

pub fn with_server(scene: fn()) { scenarios.run(main, settings: operator_settings, scene) }

// ## Idempotency keys

const second_file: List<Text> = ["PO2,2026-05-04,P,1000,piece,2.00,USD,"]
const second_receipt = `{"matched_lines":1,"orders":2,"spend":4000.00,"unmatched_lines":[]}`

fn with_key(member: TestClient, key: Str) -> TestClient {
  member.with_header("idempotency-key", key)
}

test "a file that was thrown out counts again under its old key" {
  with_server(() => {
    operator = log_in("operator")
    (round, ann) = (round_with(operator, p_and_q), new_member(operator, "ann"))
    (q1, q2) = (with_key(ann, "q1"), with_key(ann, "q2"))
    for _ in 0..2 {
      expect upload(q1, round, first_file).body == first_receipt
      expect spends_shown(ann, round) == ["2000.00"]
      expect add_file(q2, round, second_file).body == second_receipt
      expect spends_shown(ann, round) == ["2000.00", "2000.00"]
    }

    kill()
    start([])
    retried = add_file(q2, round, second_file)
    expect retried.body == second_receipt and retried.header("x-already-done") == "1"
    other = add_file(q2, round, first_file)
    expect other.status() == 409 and other.text_at("error") == "key_reused"
    expect other.header("x-key-conflict") == "key_reused"
    expect spends_shown(ann, round) == ["2000.00", "2000.00"]

    for _ in 0..2 {
      expect with_key(ann, "q3").delete("{round}/purchases").status() == 204
      expect ann.get("{round}/purchases").status() == 404
      expect add_file(q2, round, second_file).body == first_receipt
      expect spends_shown(ann, round) == ["2000.00"]
    }
  })
}

test "starting again in one round frees no key in another" {
  with_server(() => {
    operator = log_in("operator")
    (round, other) = (round_with(operator, p_and_q), open_round(operator, terms_for(2025)))
    ann = new_member(operator, "ann")
    expect add_file(with_key(ann, "q2"), round, second_file).body == first_receipt
    expect upload(ann, other, dated(2025, [row("R-10K", "1")])).status() == 200
    expect ann.delete("{other}/purchases").status() == 204
    expect add_file(with_key(ann, "q2"), round, second_file).body == first_receipt
    expect ann.get("{round}/purchases").int_at("orders.0.pieces") == 1000
  })
}

test "a file that's sent twice at once under one key counts once, even if it races with an upload" {
  with_server(() => {
    operator = log_in("operator")
    (round, ann) = (round_with(operator, p_and_q), with_key(new_member(operator, "ann"), "q2"))
    statuses = simulate(only: [], () => tasks.map_index(3, i => {
      if i == 0 { return upload(ann, round, first_file).status() }
      add_file(ann, round, second_file).status()
    }))

    expect statuses == [200, 200, 200]
    expect add_file(ann, round, second_file).body == second_receipt
    expect spends_shown(ann, round) == ["2000.00", "2000.00"]
  })
}

test "whatever fails, a retry that overlaps its first try gets a 200 only if the file is saved" {
  set_time_limit(5m)
  with_server(() => {
    operator = log_in("operator")
    (round, ann) = (round_with(operator, p_and_q), with_key(new_member(operator, "ann"), "q2"))
    expect upload(ann, round, first_file).status() == 200
    tries = simulate(() => tasks.map_index(2, _ => add_file(ann, round, second_file)))
    shown = spends_shown(ann, round)
    expect shown == ["2000.00", "2000.00"]
      or (shown == ["2000.00"] and tries.all(it => it.end is not :status(200)))
  })
}

test "a retry gets its first receipt, though more of its lines are in the catalog by now" {
  with_server(() => {
    operator = log_in("operator")
    (round, ann) = (round_with(operator, p_and_q), with_key(new_member(operator, "ann"), "q2"))
    rows = [row("LATE", "1")] + second_file + [freight]
    receipt = first_receipt.replace("[]", "[2,4]")
    expect add_file(ann, round, rows).body == receipt
    list_part(operator, round, "LATE")
    expect add_file(ann, round, rows).body == receipt
    expect spends_shown(ann, round) == ["2000.00"]
  })
}

test "a key is its member's own, and can't be empty" {
  with_server(() => {
    operator = log_in("operator")
    (round, ann, bo) =
      (round_with(operator, p_and_q), new_member(operator, "ann"), new_member(operator, "bo"))
    expect add_file(with_key(ann, "q2"), round, first_file).body == first_receipt
    expect add_file(with_key(bo, "q2"), round, second_file).body == first_receipt
    expect add_file(with_key(bo, " "), round, first_file).text_at("error") == "odd_key"
    expect spends_shown(bo, round) == ["2000.00"]
  })
}

// Adds a file as an earlier version did, which left its key to the library.
fn add_as_before(
  caller: http.SignedIn<Text>,
  request: http.Request,
  id: Str,
  body: http.Body,
) -> http.Response {
  database.write(request, caller, (saved, tx) => {
    file = purchases.read_file(saved, caller, id, tx.now, body.bytes)
    (added, receipt) = purchases.added_to_own(saved, caller, id, file)
    as_before = state.Contribution { orders: added.orders, lines: added.lines }
    saved.contributions.put((caller.id, id), private_rows.Private(caller.id, as_before))
    http.json_of(200, receipt)
  })
}

fn serve_as_before() {
  with saved_state.Store = database.open() {
    http.serve(
      "127.0.0.1",
      8090,
      http.Config {},
      sign_in,
      http.coded_errors,
      router => router.write("POST /rounds/:id/purchases", add_as_before),
      store: database.upkeep(),
    )
  }
}

fn either_version() -> u8 {
  if Env.get("VERSION") != "earlier" { return main() }
  serve_as_before() catch _ { return 1 }
  0
}

test "a key that an earlier version took holds just while its file counts" {
  scenarios.run(either_version, settings: operator_settings, () => {
    operator = log_in("operator")
    (round, ann) = (round_with(operator, p_and_q), new_member(operator, "ann"))
    (q1, q2) = (with_key(ann, "q1"), with_key(ann, "q2"))
    start(["VERSION=earlier"])
    expect add_file(q2, round, second_file).body == first_receipt
    expect add_file(with_key(ann, "both"), round, first_file + pieces_of_p(1)).status() == 200
    start(["VERSION=this"])
    expect ann.delete("{round}/purchases").status() == 204
    start(["VERSION=earlier"])
    expect add_file(q1, round, first_file).body == first_receipt

    start(["VERSION=this"])
    expect add_file(q1, round, first_file).body == first_receipt
    expect add_file(q1, round, second_file).text_at("error") == "key_reused"
    expect add_file(q2, round, second_file).body == second_receipt
    expect add_file(q2, round, second_file).status() == 200
    expect spends_shown(ann, round) == ["2000.00", "2000.00"]
    expect add_file(with_key(ann, "both"), round, first_file + pieces_of_p(1)).status() == 200
    expect spends_shown(ann, round) == ["4002.00", "2000.00"]

    expect upload(q1, round, first_file).body == first_receipt
    expect add_file(q1, round, first_file).status() == 200
    expect spends_shown(ann, round) == ["4000.00"]
  })
}

// A file that got a 200, and hasn't been replaced or withdrawn since.
data Counted { round: Text, key: Text?, pieces: Int, day: Int, receipt: Text }

fn pieces_in(counted: [Counted], round: Str) -> Int {
  counted.filter(it => it.round == round).sum(it => it.pieces)
}

// There are few keys and files, so that they often come again.
test "whatever its key, a file that gets a 200 counts once, until it's thrown out" (
  _seed: sim.Seed,
) {
  set_time_limit(5m)
  with_server(() => {
    operator = log_in("operator")
    paths = [open_round(operator, terms_for(2025)), open_round(operator, terms_for(2026))]
    ann = new_member(operator, "ann")
    var counted = List<Counted>(), today = 0
    for _ in 0..30 {
      (year, pieces) = (sim.one_of([2026, 2026, 2025]), sim.one_of([1, 100]))
      round = paths[year - 2025]
      key: Text? = if Sim.below(4) < 3 { "q{Sim.below(2)}" } else { none }
      sender = key.map(it => with_key(ann, it)) else ann
      rows = ["PO1,{year}-02-03,R-10K,{pieces},piece,1,USD,"]
      same_key = counted.filter(it => key is not none and it.key == key)
      match Sim.below(10) {
        0..=5 => {
          reply = add_file(sender, round, rows)
          if same_key.first_where(it => it.round == round and it.pieces == pieces) is some(first) {
            expect reply.status() == 200 and reply.body == first.receipt
          } else if same_key.any(it => it.day == today) {
            expect reply.status() == 409 and reply.text_at("error") == "key_reused"
          } else {
            counted.push(Counted { round, key, pieces, day: today, receipt: reply.body })
            expect reply.json_at("spend") == "{pieces_in(counted, round)}.00"
          }
        }
        6 => {
          expect upload(sender, round, rows).json_at("spend") == "{pieces}.00"
          counted.retain(it => it.round != round)
          counted.push(Counted { round, key: none, pieces, day: today, receipt: "" })
        }
        7 => {
          status = sender.delete("{round}/purchases").status()
          expect status == if pieces_in(counted, round) > 0 { 204 } else { 404 }
          counted.retain(it => it.round != round)
        }
        8 if today < 5 => {  // The rounds close within a week.
          wait(day)
          today += 1
        }
        else => {
          kill()
          start([])
        }
      }

      for path in paths {
        expect totals_shown(ann, path)[0].0 == pieces_in(counted, path)
      }
    }
  })
}

// ## Secrecy

// Rounds belong to no member, so an open one and a published one are there before any is set up.
// In the published one, each customer has bought a part that's named after it, in a family of its
// own. So its benchmarks and its report have something that the other customer mustn't see.
fn with_rounds(scene: fn()) {
  with_server(() => {
    _ = open_round(log_in("operator"), terms_for(2025))
    Buyers { operator, round, rivals, .. } = five_buyers()
    rows = access_test.names.map(name => row("{name}-part", "2"))
    for index, name in access_test.names {
      list_part(operator, round, "{name}-part", family: name)
      expect upload(new_member(operator, name), round, [rows[index]]).status() == 200
    }

    for rival in rivals { expect upload(rival, round, rows).status() == 200 }
    close_round(operator, round)
    scene()
  })
}

// The next two tests find every route by themselves, starting from these requests.
fn set_up_customer(name: Str) -> Customer {
  operator = log_in("operator")
  (member, spare) = (log_in(name), log_in(name))
  [published, open] = oldest_two_rounds(member) else panic("with_rounds opens two")
  expect set_references(operator, open, [("R-10K", "0.03")]).status() == 200
  expect upload(member, open, dated(2025, [row("R-10K", "0.02")])).status() == 200
  expect add_file(member, open, dated(2025, [row("R-22K", "0.02")])).status() == 200
  expect seen_by(member, published) == ["{name}-part"]
  expect member.get("{published}/report").text_at("parts.0.benchmark.scope.family") == name

  // The member had to join earlier, so a sister company shows how to, and changes its password.
  passwords = json.object().put("password", "{name}2 password").put("new_password", "a better one")
  changed = new_member(operator, "{name}2").put("/me/password", passwords.finish())
  Customer {
    people: [member, as_user("{name}2").with_login(changed)],
    staff: [operator],
    staff_only: [
      "/invitations",
      "/companies/*",
      "POST /rounds",
      "POST /rounds/:id/parts",
      "POST /rounds/:id/references",
      "POST /rounds/:id/close",
    ],
    leavers: [(spare, spare.new_request("POST", "/logout", ""))],
  }
}

test "each route keeps members apart" {
  set_time_limit(5m)

  // An unused invitation works for whoever the operator hands it to. Removing a company would end
  // the sessions that this test goes on to use, so scenes above test who may do that. Everyone
  // reads the same catalog, which here has the customers' names in it.
  access_test.run(with_rounds, set_up_customer, [
    :shared_input("POST /join", "invitation"),
    :shared("GET /rounds/:id/parts"),
    :untested("DELETE /companies/:id"),
  ])
}

test "no sequence of requests breaks a rule" (seed: request_search.Seed) {
  set_time_limit(5m)
  request_search.run(with_rounds, seed, set_up_customer)
}

// two_worlds tries every other route by itself, but can't make up this request.
fn guess_passwords(outsiders: [TestClient]) {
  for outsider in outsiders {
    _ = outsider.put("/me/password", `{"password":"a wrong guess","new_password":"a better one"}`)
  }
}

// Nor can it make up this one for a part that Ann bought.
fn try_references(outsiders: [TestClient], round: Str, part: Text) {
  for outsider in outsiders { _ = set_references(outsider, round, [(part, "1")]) }
}

// Or a file with that part.
fn try_adding(outsiders: [TestClient], round: Str, part: Str) {
  for outsider in outsiders { _ = add_file(outsider, round, [row(part, "1")]) }
}

test "while a round is open, not even the operator can tell that Ann has uploaded" {
  two_worlds.run(with_server, worlds => {
    operator = log_in("operator")
    (ann, bo) = (new_member(operator, "ann"), new_member(operator, "bo"))
    round = open_round(operator)
    _ = worlds.secretly(owner: ann, outsiders: [bo, operator, anonymous()], () => {
      _ = upload(ann, round, [row("R-10K", "0.02")])
      add_file(ann, round, [row("R-10K", "0.04")])
    })

    _ = upload(bo, round, [row("R-10K", "0.03")])
    try_adding([bo, operator, anonymous()], round, "R-10K")
    try_references([bo, operator, anonymous()], round, "R-10K")
    guess_passwords([bo, operator, anonymous()])
  })
}

test "after closing, nobody can tell what Ann paid in a family that has no benchmark" {
  set_time_limit(5m)
  two_worlds.run(with_server, worlds => {
    Buyers { operator, round, ann, rivals } = five_buyers()
    (bo, cy) = (rivals[0], rivals[1])

    // This leaves four chip buyers.
    expect upload(cy, round, [row("R-10K", "0.01")]).status() == 200
    _ = worlds.secretly_either(
      owner: ann,
      outsiders: [bo, operator],
      () => upload(ann, round, [row("R-10K", "0.01"), row("MCU-32", "2")]),
      () => upload(ann, round, [row("MCU-32", "3"), row("R-10K", "0.01")]),
    )
    try_adding([bo, operator], round, "MCU-32")
    try_references([bo, operator], round, "MCU-32")
    close_round(operator, round)
    guess_passwords([bo, operator])
    for outsider in [bo, operator] { _ = outsider.delete("{round}/purchases") }
  })
}

test "a price in a published benchmark can't be told by the operator, or from outside its family" {
  set_time_limit(5m)

  // Ann's price is in a part's benchmark or a family's. Di buys in another family, or a sibling.
  (secret_part, other_part) = each(("R-10K", "C-100N"), ("R-22K", "MCU-32"))
  two_worlds.run(with_server, worlds => {
    Buyers { operator, round, ann, rivals } = five_buyers()
    (di, ed) = (new_member(operator, "di"), new_member(operator, "ed"))
    expect upload(di, round, [row(other_part, "0.02")]).status() == 200

    // Ed did buy the part, but has withdrawn it.
    expect upload(ed, round, [row(secret_part, "0.02")]).status() == 200
    expect ed.delete("{round}/purchases").status() == 204
    _ = worlds.secretly_either(
      owner: rivals[0],  // He has to see a difference, so the price does move a benchmark.
      outsiders: [di, ed, operator],
      () => upload(ann, round, [row(secret_part, "0.013")]),
      () => upload(ann, round, [row(secret_part, "0.017")]),
    )
    close_round(operator, round)
    expect seen_by(di, round).size == 1
    try_adding([di, ed, operator], round, secret_part)
    try_references([di, ed, operator], round, secret_part)
    guess_passwords([di, ed, operator])
    for outsider in [di, ed, operator] { _ = outsider.delete("{round}/purchases") }
  })
}
