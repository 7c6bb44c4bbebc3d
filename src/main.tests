// These tests run the real server on a simulated network, disk and clock.
import tasks
import server/scenarios { anonymous, day, kill, start, wait }
import ./clients { invite, join, log_in, new_member, open_round }
import ./samples { terms_json }

with scenarios

fn with_server(scene: fn()) {
  operator = ["OPERATOR_NAME=operator", "OPERATOR_PASSWORD=operator password"]
  scenarios.run(main, settings: operator, scene)
}

// ## Companies

test "a company joins once, and only by its latest invitation" {
  with_server(() => {
    operator = log_in("operator")
    (replaced, code) = (invite(operator, "Acme"), invite(operator, "ACME"))
    expect join("ann", "a guess").status() == 403
    expect join("ann", replaced).status() == 403
    expect join("ann", code).text_at("company") == "ACME"
    expect join("bo", code).status() == 403
    expect operator.post("/invitations", `{"company":" acme "}`).status() == 409

    late = invite(operator, "Bolt")
    wait(day * 14)
    expect join("bo", late).status() == 403
  })
}

test "two people who use one invitation at the same time make one company" {
  with_server(() => {
    operator = log_in("operator")
    code = invite(operator, "Acme")
    statuses = simulate(only: [], () => tasks.map_index(2, i => join("ann{i}", code).status()))
    expect statuses.sorted() == [201, 403]
    expect operator.get("/companies").int_at("companies.size") == 1
  })
}

test "a member can't do the operator's work" {
  with_server(() => {
    ann = new_member(log_in("operator"), "ann")
    expect ann.post("/invitations", `{"company":"Puppet"}`).status() == 403
    expect ann.post("/rounds", terms_json).status() == 403
    expect ann.get("/companies").status() == 403
  })
}

test "a company that's removed loses access, and can be invited again" {
  with_server(() => {
    operator = log_in("operator")
    ann = new_member(operator, "ann")
    id = operator.get("/companies").text_at("companies.0.id")
    expect operator.delete("/companies/{id}").status() == 204
    expect ann.get("/rounds").status() == 401
    wait(1m)
    expect new_member(operator, "ann").get("/rounds").status() == 200
  })
}

test "a new password ends the old sessions" {
  with_server(() => {
    ann = new_member(log_in("operator"), "ann")
    reply = ann.put("/me/password", `{"password":"ann password","new_password":"a better one"}`)
    expect ann.get("/rounds").status() == 401
    expect anonymous().with_login(reply).get("/rounds").status() == 200
  })
}

// ## Rounds

test "a round's terms survive a crash, and are only for those who sign in" {
  with_server(() => {
    operator = log_in("operator")
    round = open_round(operator)
    kill()
    start([])
    expect operator.get(round).int_at("terms.thresholds.min_companies") == 3
    expect operator.get("/rounds").text_at("rounds.0.status") == "open"
    expect operator.get("/rounds/other").status() == 404
    expect anonymous().get(round).status() == 401
  })
}

test "a round with unsafe or impossible terms is refused" {
  with_server(() => {
    operator = log_in("operator")
    for (good, bad) in [
      (`"min_companies":3`, `"min_companies":2`),
      (`"max_share_percent":50`, `"max_share_percent":100`),
      (`"year":2026`, `"year":2027`),
      ("2027-03-08", "2027-02-08"),
    ] {
      expect operator.post("/rounds", terms_json.replace(good, bad)).status() == 400
    }
  })
}

test "a catalog can gain aliases, but a contradiction saves nothing" {
  with_server(() => {
    operator = log_in("operator")
    path = "{open_round(operator)}/parts"
    with_alias = `{"parts":[{"number":"MCU-32","family":"chips","aliases":["497-32"]}]}`
    expect operator.post(path, with_alias).status() == 204

    stolen = `{"parts":[{"number":"A1","family":"a"},{"number":"r10k/tr","family":"a"}]}`
    expect operator.post(path, stolen).text_at("message") == "parts[1] contradicts a listed part"
    expect operator.get(path).int_at("parts.size") == 7

    first = operator.get("{path}?limit=1")
    expect first.text_at("parts.0.number") == "R-10K"
    expect operator.get("{path}?from={first.text_at("next")}").text_at("parts.0.number") == "MCU-32"
  })
}
