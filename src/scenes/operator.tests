// Replacing the operator.
import server/scenarios { TestClient, start }
import ../main { with_server }
import ./clients {
  close_round, invite, join, log_in, new_member, open_round, row, try_login, upload,
}

with scenarios

fn start_as(name: Str) {
  start(["OPERATOR_NAME={name}", "OPERATOR_PASSWORD={name} password"])
}

test "a new operator shuts out the old one and its invitations, and no other start does" {
  with_server(() => {
    first = log_in("operator")
    (round, ann, bolt) = (open_round(first), new_member(first, "ann"), invite(first, "Bolt"))
    expect upload(ann, round, [row("MCU-32", "1")]).status() == 200
    purchases = ann.get("{round}/purchases").body

    start_as("operator2")
    expect first.get("/rounds").status() == 401 and try_login("operator").status() == 401
    refused = join("bo", bolt)
    expect refused.status() == 403 and refused.text_at("error") == "bad_invitation"
    expect ann.get("{round}/purchases").body == purchases
    second = log_in("operator2")
    expect join("bo", invite(second, "Bolt")).status() == 201
    close_round(second, round)

    cogs = invite(second, "Cogs")
    for name in ["operator2", "operator", "ann", ""] {
      start_as(name)
      expect second.get("/companies").status() == 200
      expect first.get("/rounds").status() == 401 and try_login("operator").status() == 401
      expect ann.get("/companies").status() == 403
    }

    expect join("cy", cogs).status() == 201
  })
}

// Ann is a member. The steps other than a start are the latest operator's, unless it has left.
type StartName = operator | second | third | ann
type Step = start_as(StartName) | start_unnamed | log_in_again | invite | leave

// All that an operator has been given.
data Held { name: Text, sessions: List<TestClient>, codes: List<Text> = [], has_left: Bool = false }

test "after any history, only what the latest operator holds lets anyone in" (steps: [Step; 8]) {
  set_time_limit(5m)
  with_server(() => {
    var latest = Held { name: "operator", sessions: [log_in("operator")] }, replaced = List<Held>()
    ann = new_member(latest.sessions[0], "ann")
    for index, step in steps {
      match step {
        :start_as(it) => {
          start_as(it.name)
          if it != :ann and it.name != latest.name and replaced.all(held => held.name != it.name) {
            replaced.push(latest)
            latest = Held { name: it.name, sessions: [log_in(it.name)] }
          }
        }
        :start_unnamed => start_as("")
        _ if latest.has_left => {}
        :log_in_again => latest.sessions.push(log_in(latest.name))
        :invite => latest.codes.push(invite(latest.sessions[0], "Company {index}"))
        :leave => {
          expect latest.sessions[0].delete("/me").status() == 204
          latest.has_left = true
        }
      }
    }

    expect ann.get("/rounds").status() == 200 and ann.get("/companies").status() == 403
    for held in replaced + [latest] {
      is_latest = held.name == latest.name
      status = if is_latest and not held.has_left { 200 } else { 401 }
      expect try_login(held.name).status() == status
      for session in held.sessions { expect session.get("/companies").status() == status }
      for index, code in held.codes {
        expect join("{held.name}{index}", code).status() == if is_latest { 201 } else { 403 }
      }
    }
  })
}

test "whatever fails at a start, the operator is replaced wholly or not at all" {
  set_time_limit(5m)
  with_server(() => {
    first = log_in("operator")
    code = invite(first, "Bolt")
    simulate(() => start_as("operator2"))

    is_replaced = try_login("operator2").status() == 200
    expect first.get("/rounds").status() == if is_replaced { 401 } else { 200 }
    expect join("bo", code).status() == if is_replaced { 403 } else { 201 }

    start_as("operator2")
    expect log_in("operator2").get("/companies").status() == 200
    expect first.get("/rounds").status() == 401
  })
}
