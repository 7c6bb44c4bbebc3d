// These tests run the real server on a simulated network, disk and clock.
import server/scenarios { anonymous, kill, start }
import ./clients { log_in, open_round }
import ./samples { terms_json }

with scenarios

fn with_server(scene: fn()) {
  operator = ["OPERATOR_NAME=operator", "OPERATOR_PASSWORD=operator password"]
  scenarios.run(main, settings: operator, scene)
}

// ## Rounds

test "a round's terms survive a crash, and are only for those who sign in" {
  with_server(() => {
    operator = log_in("operator")
    round = open_round(operator)
    kill()
    start([])
    expect operator.get(round).int_at("terms.thresholds.min_companies") == 3
    expect operator.get("/rounds").text_at("rounds.0.status") == "open"
    expect operator.get("/rounds/other").status() == 404
    expect anonymous().get(round).status() == 401
  })
}

test "a round with unsafe or impossible terms is refused" {
  with_server(() => {
    operator = log_in("operator")
    for (good, bad) in [
      (`"min_companies":3`, `"min_companies":2`),
      (`"max_share_percent":50`, `"max_share_percent":100`),
      (`"year":2026`, `"year":2027`),
      ("2027-03-08", "2027-02-08"),
    ] {
      expect operator.post("/rounds", terms_json.replace(good, bad)).status() == 400
    }
  })
}
