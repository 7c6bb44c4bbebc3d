// These tests run the real server on a simulated network, disk and clock.
import tasks
import server/access_test { Customer }
import server/request_search
import server/scenarios { anonymous, day, kill, start, wait }
import server/two_worlds
import ./clients { invite, join, log_in, new_member, oldest_round, open_round, row, upload }
import ./samples { terms_json }

with scenarios

fn with_server(scene: fn()) {
  operator = ["OPERATOR_NAME=operator", "OPERATOR_PASSWORD=operator password"]
  scenarios.run(main, settings: operator, scene)
}

// ## Companies

test "a company joins once, and only by its latest invitation" {
  with_server(() => {
    operator = log_in("operator")
    (replaced, code) = (invite(operator, "Acme"), invite(operator, "ACME"))
    expect join("ann", "a guess").status() == 403
    expect join("ann", replaced).status() == 403
    expect join("ann", code).text_at("company") == "ACME"
    expect join("bo", code).status() == 403
    expect operator.post("/invitations", `{"company":" acme "}`).status() == 409

    late = invite(operator, "Bolt")
    wait(day * 14)
    expect join("bo", late).status() == 403
  })
}

test "two people who use one invitation at the same time make one company" {
  with_server(() => {
    operator = log_in("operator")
    code = invite(operator, "Acme")
    statuses = simulate(only: [], () => tasks.map_index(2, i => join("ann{i}", code).status()))
    expect statuses.sorted() == [201, 403]
    expect operator.get("/companies").int_at("companies.size") == 1
  })
}

test "a member can't do the operator's work" {
  with_server(() => {
    ann = new_member(log_in("operator"), "ann")
    expect ann.post("/invitations", `{"company":"Puppet"}`).status() == 403
    expect ann.post("/rounds", terms_json).status() == 403
    expect ann.get("/companies").status() == 403
  })
}

test "a company that's removed loses access, and can be invited again" {
  with_server(() => {
    operator = log_in("operator")
    ann = new_member(operator, "ann")
    id = operator.get("/companies").text_at("companies.0.id")
    expect operator.delete("/companies/{id}").status() == 204
    expect ann.get("/rounds").status() == 401
    wait(1m)
    expect new_member(operator, "ann").get("/rounds").status() == 200
  })
}

test "a new password ends the old sessions" {
  with_server(() => {
    ann = new_member(log_in("operator"), "ann")
    reply = ann.put("/me/password", `{"password":"ann password","new_password":"a better one"}`)
    expect ann.get("/rounds").status() == 401
    expect anonymous().with_login(reply).get("/rounds").status() == 200
  })
}

// ## Rounds

test "a round's terms survive a crash, and are only for those who sign in" {
  with_server(() => {
    operator = log_in("operator")
    round = open_round(operator)
    kill()
    start([])
    expect operator.get(round).int_at("terms.thresholds.min_companies") == 3
    expect operator.get("/rounds").text_at("rounds.0.status") == "open"
    expect operator.get("/rounds/other").status() == 404
    expect anonymous().get(round).status() == 401
  })
}

test "a round with unsafe or impossible terms is refused" {
  with_server(() => {
    operator = log_in("operator")
    for (good, bad) in [
      (`"min_companies":3`, `"min_companies":2`),
      (`"max_share_percent":50`, `"max_share_percent":100`),
      (`"year":2026`, `"year":2027`),
      ("2027-03-08", "2027-02-08"),
    ] {
      expect operator.post("/rounds", terms_json.replace(good, bad)).status() == 400
    }
  })
}

test "a catalog can gain aliases, but a contradiction saves nothing" {
  with_server(() => {
    operator = log_in("operator")
    path = "{open_round(operator)}/parts"
    with_alias = `{"parts":[{"number":"MCU-32","family":"chips","aliases":["497-32"]}]}`
    expect operator.post(path, with_alias).status() == 204

    stolen = `{"parts":[{"number":"A1","family":"a"},{"number":"r10k/tr","family":"a"}]}`
    expect operator.post(path, stolen).text_at("message") == "parts[1] contradicts a listed part"
    expect operator.get(path).int_at("parts.size") == 7

    first = operator.get("{path}?limit=1")
    expect first.text_at("parts.0.number") == "R-10K"
    expect operator.get("{path}?from={first.text_at("next")}").text_at("parts.0.number") == "MCU-32"
  })
}

// ## Purchases

test "an upload is unified, replaced by the next, and can be withdrawn" {
  with_server(() => {
    operator = log_in("operator")
    (round, ann) = (open_round(operator), new_member(operator, "ann"))
    rows = [row("R-10K", "0.02"), row("GLUE", "9"), "PO1,2026-06-01,311-10K-ND,2,reel,40,EUR,"]
    expect upload(ann, round, rows).body
      == `{"matched_lines":2,"orders":1,"spend":120.00,"unmatched_lines":[3]}`
    expect ann.get("{round}/purchases").body
      == `{"orders":[{"part":"R-10K","date":"2026-05-01","pieces":11000,"spend":120.00}]}`

    expect upload(ann, round, [row("MCU-32", "2")]).status() == 200
    expect ann.get("{round}/purchases").body
      == `{"orders":[{"part":"MCU-32","date":"2026-05-01","pieces":1000,"spend":2000.00}]}`

    expect ann.delete("{round}/purchases").status() == 204
    expect ann.get("{round}/purchases").status() == 404
  })
}

test "a refused upload leaves the earlier one alone" {
  with_server(() => {
    operator = log_in("operator")
    (round, ann) = (open_round(operator), new_member(operator, "ann"))
    expect upload(ann, round, [row("MCU-32", "2")]).status() == 200
    expect upload(ann, round, [row("R-10K", "1"), row("R-22K", "-1")]).status() == 400
    expect upload(ann, round, [row("GLUE", "1")]).status() == 400
    expect upload(operator, round, [row("R-10K", "1")]).status() == 403
    expect ann.get("{round}/purchases").text_at("orders.0.part") == "MCU-32"
  })
}

// ## Secrecy

// A round belongs to no member, so it's opened before any of them is set up.
fn with_open_round(scene: fn()) {
  with_server(() => {
    _ = open_round(log_in("operator"))
    scene()
  })
}

// The next two tests find every route by themselves, starting from these requests.
fn set_up_customer(name: Str) -> Customer {
  operator = log_in("operator")
  (member, spare) = (new_member(operator, name), log_in(name))
  round = oldest_round(member)
  expect upload(member, round, [row("R-10K", "0.02")]).status() == 200
  Customer {
    people: [member],
    staff: [operator],
    staff_only: ["/invitations", "/companies/*", "POST /rounds", "POST /rounds/:id/*"],
    leavers: [(spare, spare.new_request("POST", "/logout", ""))],
  }
}

test "each route keeps members apart" {
  set_time_limit(5m)

  // An unused invitation works for whoever the operator hands it to.
  access_test.run(with_open_round, set_up_customer, [:shared_input("POST /join", "invitation")])
}

test "no sequence of requests breaks a rule" (seed: request_search.Seed) {
  request_search.run(with_open_round, seed, set_up_customer)
}

test "while a round is open, not even the operator can tell that Ann has uploaded" {
  two_worlds.run(with_server, worlds => {
    operator = log_in("operator")
    (ann, bo) = (new_member(operator, "ann"), new_member(operator, "bo"))
    round = open_round(operator)
    _ = worlds.secretly(
      owner: ann,
      outsiders: [bo, operator, anonymous()],
      () => upload(ann, round, [row("R-10K", "0.02")]),
    )
    _ = upload(bo, round, [row("R-10K", "0.03")])
    for outsider in [bo, operator, anonymous()] {
      _ = outsider.put("/me/password", `{"password":"a wrong guess","new_password":"a better one"}`)
    }
  })
}
