// Runs the real server on a simulated network, disk and clock. The tests here try every route, and
// scenes/ has those about each feature.
import json
import server/access_test { Customer }
import server/request_search
import server/scenarios { TestClient, anonymous, as_user }
import server/two_worlds
import server/verbs { Verbs }
import ./contribution
import ./samples { dated, terms_for }
import ./scenes/clients {
  Buyers, add_file, close_round, five_buyers, list_part, log_in, new_member, oldest_two_rounds,
  open_round, row, set_references, upload,
}
import ./scenes/replies { seen_by }

with scenarios

const operator_settings: List<Text> = [
  "OPERATOR_NAME=operator",
  "OPERATOR_PASSWORD=operator password",
]

pub fn with_server(scene: fn()) { scenarios.run(main, settings: operator_settings, scene) }

// ## A stand-in for an earlier version

// Adds a file as an earlier version did, which left its key to the library.
fn add_as_before(
  caller: http.SignedIn<Text>,
  request: http.Request,
  id: Str,
  body: http.Body,
) -> http.Response {
  database.write(request, caller, (saved, tx) => {
    file = purchases.read_file(saved, caller, id, tx.now, body.bytes)
    (added, receipt) = purchases.prepare_addition(saved, caller, id, file)
    as_before = contribution.from_earlier_version(added.orders, added.lines.value)
    saved.contributions.put((caller.id, id), private_rows.Private(caller.id, as_before))
    http.json_of(200, receipt)
  })
}

fn serve_as_before() {
  with saved_state.Store = database.open() {
    http.serve(
      "127.0.0.1",
      8090,
      http.Config {},
      sign_in,
      http.coded_errors,
      router => router.write("POST /rounds/:id/purchases", add_as_before),
      store: database.upkeep(),
    )
  }
}

fn either_version() -> u8 {
  if Env.get("VERSION") != "earlier" { return main() }
  serve_as_before() catch _ { return 1 }
  0
}

// The scene can switch by `start(["VERSION=earlier"])`, and back by `start(["VERSION=this"])`.
pub fn with_either_version(scene: fn()) {
  scenarios.run(either_version, settings: operator_settings, scene)
}

// ## Secrecy, on every route

// Rounds belong to no member, so an open one and a published one are there before any is set up.
// In the published one, each customer has bought a part that's named after it, in a family of its
// own. So its benchmarks and its report have something that the other customer mustn't see.
fn with_rounds(scene: fn()) {
  with_server(() => {
    _ = open_round(log_in("operator"), terms_for(2025))
    Buyers { operator, round, rivals, .. } = five_buyers()
    rows = access_test.names.map(name => row("{name}-part", "2"))
    for index, name in access_test.names {
      list_part(operator, round, "{name}-part", family: name)
      expect upload(new_member(operator, name), round, [rows[index]]).status() == 200
    }

    for rival in rivals { expect upload(rival, round, rows).status() == 200 }
    close_round(operator, round)
    scene()
  })
}

// The next two tests find every route by themselves, starting from these requests.
fn set_up_customer(name: Str) -> Customer {
  operator = log_in("operator")
  (member, spare) = (log_in(name), log_in(name))
  [published, open] = oldest_two_rounds(member) else panic("with_rounds opens two")
  expect set_references(operator, open, [("R-10K", "0.03")]).status() == 200
  expect upload(member, open, dated(2025, [row("R-10K", "0.02")])).status() == 200
  expect add_file(member, open, dated(2025, [row("R-22K", "0.02")])).status() == 200
  expect seen_by(member, published) == ["{name}-part"]
  expect member.get("{published}/report").text_at("parts.0.benchmark.scope.family") == name

  // The member had to join earlier, so a sister company shows how to, and changes its password.
  passwords = json.object().put("password", "{name}2 password").put("new_password", "a better one")
  changed = new_member(operator, "{name}2").put("/me/password", passwords.finish())
  Customer {
    people: [member, as_user("{name}2").with_login(changed)],
    staff: [operator],
    staff_only: [
      "/invitations",
      "/companies/*",
      "POST /rounds",
      "POST /rounds/:id/parts",
      "POST /rounds/:id/references",
      "POST /rounds/:id/close",
    ],
    leavers: [(spare, spare.new_request("POST", "/logout", ""))],
  }
}

test "each route keeps members apart" {
  set_time_limit(5m)

  // An unused invitation works for whoever the operator hands it to. Removing a company would end
  // the sessions that this test goes on to use, so scenes above test who may do that. Everyone
  // reads the same catalog, which here has the customers' names in it.
  access_test.run(with_rounds, set_up_customer, [
    :shared_input("POST /join", "invitation"),
    :shared("GET /rounds/:id/parts"),
    :untested("DELETE /companies/:id"),
  ])
}

test "no sequence of requests breaks a rule" (seed: request_search.Seed) {
  set_time_limit(5m)
  request_search.run(with_rounds, seed, set_up_customer)
}

// two_worlds tries every other route by itself, but can't make up this request.
fn guess_passwords(outsiders: [TestClient]) {
  for outsider in outsiders {
    _ = outsider.put("/me/password", `{"password":"a wrong guess","new_password":"a better one"}`)
  }
}

// Nor can it make up this one for a part that Ann bought.
fn try_references(outsiders: [TestClient], round: Str, part: Text) {
  for outsider in outsiders { _ = set_references(outsider, round, [(part, "1")]) }
}

// Or a file with that part.
fn try_adding(outsiders: [TestClient], round: Str, part: Str) {
  for outsider in outsiders { _ = add_file(outsider, round, [row(part, "1")]) }
}

test "while a round is open, not even the operator can tell that Ann has uploaded" {
  two_worlds.run(with_server, worlds => {
    operator = log_in("operator")
    (ann, bo) = (new_member(operator, "ann"), new_member(operator, "bo"))
    round = open_round(operator)
    _ = worlds.secretly(owner: ann, outsiders: [bo, operator, anonymous()], () => {
      _ = upload(ann, round, [row("R-10K", "0.02")])
      add_file(ann, round, [row("R-10K", "0.04")])
    })

    _ = upload(bo, round, [row("R-10K", "0.03")])
    try_adding([bo, operator, anonymous()], round, "R-10K")
    try_references([bo, operator, anonymous()], round, "R-10K")
    guess_passwords([bo, operator, anonymous()])
  })
}

test "after closing, nobody can tell what Ann paid in a family that has no benchmark" {
  set_time_limit(5m)
  two_worlds.run(with_server, worlds => {
    Buyers { operator, round, ann, rivals } = five_buyers()
    (bo, cy) = (rivals[0], rivals[1])

    // This leaves four chip buyers.
    expect upload(cy, round, [row("R-10K", "0.01")]).status() == 200
    _ = worlds.secretly_either(
      owner: ann,
      outsiders: [bo, operator],
      () => upload(ann, round, [row("R-10K", "0.01"), row("MCU-32", "2")]),
      () => upload(ann, round, [row("MCU-32", "3"), row("R-10K", "0.01")]),
    )
    try_adding([bo, operator], round, "MCU-32")
    try_references([bo, operator], round, "MCU-32")
    close_round(operator, round)
    guess_passwords([bo, operator])
    for outsider in [bo, operator] { _ = outsider.delete("{round}/purchases") }
  })
}

test "a price in a published benchmark can't be told by the operator, or from outside its family" {
  set_time_limit(5m)

  // Ann's price is in a part's benchmark or a family's. Di buys in another family, or a sibling.
  (secret_part, other_part) = each(("R-10K", "C-100N"), ("R-22K", "MCU-32"))
  two_worlds.run(with_server, worlds => {
    Buyers { operator, round, ann, rivals } = five_buyers()
    (di, ed) = (new_member(operator, "di"), new_member(operator, "ed"))
    expect upload(di, round, [row(other_part, "0.02")]).status() == 200

    // Ed did buy the part, but has withdrawn it.
    expect upload(ed, round, [row(secret_part, "0.02")]).status() == 200
    expect ed.delete("{round}/purchases").status() == 204
    _ = worlds.secretly_either(
      owner: rivals[0],  // He has to see a difference, so the price does move a benchmark.
      outsiders: [di, ed, operator],
      () => upload(ann, round, [row(secret_part, "0.013")]),
      () => upload(ann, round, [row(secret_part, "0.017")]),
    )
    close_round(operator, round)
    expect seen_by(di, round).size == 1
    try_adding([di, ed, operator], round, secret_part)
    try_references([di, ed, operator], round, secret_part)
    guess_passwords([di, ed, operator])
    for outsider in [di, ed, operator] { _ = outsider.delete("{round}/purchases") }
  })
}
