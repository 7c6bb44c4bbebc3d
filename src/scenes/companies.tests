// Joining, leaving, and what a member may do.
import tasks
import server/scenarios { anonymous, day, wait }
import ../main { with_server }
import ../samples { terms_json }
import ./clients { invite, join, log_in, new_member }

with scenarios

test "a company joins once, and only by its latest invitation" {
  with_server(() => {
    operator = log_in("operator")
    (replaced, code) = (invite(operator, "Acme"), invite(operator, "ACME"))
    expect join("ann", "a guess").status() == 403
    expect join("ann", replaced).status() == 403
    expect join("ann", code).text_at("company") == "ACME"
    expect join("bo", code).status() == 403
    expect operator.post("/invitations", `{"company":" acme "}`).status() == 409

    late = invite(operator, "Bolt")
    wait(day * 14)
    expect join("bo", late).status() == 403
  })
}

test "two people who use one invitation at the same time make one company" {
  with_server(() => {
    operator = log_in("operator")
    code = invite(operator, "Acme")
    statuses = simulate(only: [], () => tasks.map_index(2, i => join("ann{i}", code).status()))
    expect statuses.sorted() == [201, 403]
    expect operator.get("/companies").int_at("companies.size") == 1
  })
}

test "a member can't do the operator's work" {
  with_server(() => {
    ann = new_member(log_in("operator"), "ann")
    expect ann.post("/invitations", `{"company":"Puppet"}`).status() == 403
    expect ann.post("/rounds", terms_json).status() == 403
    expect ann.get("/companies").status() == 403
  })
}

test "a company that's removed loses access, and can be invited again" {
  with_server(() => {
    operator = log_in("operator")
    ann = new_member(operator, "ann")
    id = operator.get("/companies").text_at("companies.0.id")
    expect new_member(operator, "bo").delete("/companies/{id}").status() == 403
    expect anonymous().delete("/companies/{id}").status() == 401
    expect operator.delete("/companies/{id}").status() == 204
    expect ann.get("/rounds").status() == 401
    wait(1m)
    expect new_member(operator, "ann").get("/rounds").status() == 200
  })
}

test "a new password ends the old sessions" {
  with_server(() => {
    ann = new_member(log_in("operator"), "ann")
    reply = ann.put("/me/password", `{"password":"ann password","new_password":"a better one"}`)
    expect ann.get("/rounds").status() == 401
    expect anonymous().with_login(reply).get("/rounds").status() == 200
  })
}

test "leaving needs no password within ten minutes of a login" {
  with_server(() => {
    operator = log_in("operator")
    (ann, bo) = (new_member(operator, "ann"), new_member(operator, "bo"))
    wait(9m)
    expect ann.delete("/me").status() == 204
    wait(2m)
    expect bo.delete("/me").status() == 403
  })
}
