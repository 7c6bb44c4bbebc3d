// A round's terms, and the rule of one round a year.
import tasks
import server/scenarios { Reply, anonymous, kill, start, wait }
import ../main { with_server }
import ../samples { dated, terms_for, terms_json }
import ./clients { close_round, log_in, new_member, open_round, row, upload }

with scenarios

// ## Terms

test "a round's terms survive a crash, and are only for those who sign in" {
  with_server(() => {
    operator = log_in("operator")
    round = open_round(operator)
    kill()
    start([])
    expect operator.get(round).int_at("terms.thresholds.min_companies") == 5
    expect operator.get("/rounds").text_at("rounds.0.status") == "open"
    expect operator.get("/rounds/other").status() == 404
    expect anonymous().get(round).status() == 401
  })
}

test "a round with unsafe or impossible terms is refused" {
  with_server(() => {
    operator = log_in("operator")
    for (good, bad) in [
      (`"min_companies":5`, `"min_companies":4`),
      (`"max_share_percent":50`, `"max_share_percent":100`),
      (`"year":2026`, `"year":2027`),
      ("2027-03-08", "2027-02-08"),
    ] {
      expect operator.post("/rounds", terms_json.replace(good, bad)).status() == 400
    }
  })
}

// ## One round a year

// Whether this refuses an upload because the member has purchases in `round`.
fn is_taken_by(reply: Reply, round: Str) -> Bool {
  reply.status() == 409
    and reply.text_at("error") == "year_taken"
    and reply.text_at("message").contains(round.trim_prefix("/rounds/"))
}

test "a company's purchases go to only one round for a year" {
  with_server(() => {
    operator = log_in("operator")
    (a, b, c) = (open_round(operator), open_round(operator), open_round(operator, terms_for(2025)))
    (ann, bo) = (new_member(operator, "ann"), new_member(operator, "bo"))
    for price in ["1", "2"] {
      expect upload(ann, a, [row("MCU-32", price)]).status() == 200
    }

    for price in ["3", "-1"] {
      expect is_taken_by(upload(ann, b, [row("MCU-32", price)]), a)
    }

    expect ann.get("{a}/purchases").body
      == `{"orders":[{"part":"MCU-32","date":"2026-05-01","pieces":1000,"spend":2000.00}]}`
    expect ann.get("{b}/purchases").status() == 404
    expect upload(ann, c, dated(2025, [row("MCU-32", "3")])).status() == 200
    expect upload(bo, b, [row("MCU-32", "3")]).status() == 200
  })
}

test "a refused file or a withdrawal leaves the year free, but closing doesn't" {
  with_server(() => {
    operator = log_in("operator")
    (a, b, ann) = (open_round(operator), open_round(operator), new_member(operator, "ann"))
    good = row("MCU-32", "1")
    expect upload(ann, a, [good, row("MCU-32", "-1")]).status() == 400
    expect upload(ann, b, [good]).status() == 200
    expect ann.delete("{b}/purchases").status() == 204
    expect upload(ann, a, [good]).status() == 200

    close_round(operator, a)
    expect is_taken_by(upload(ann, b, [good]), a)
    kill()
    start([])
    expect is_taken_by(upload(ann, b, [good]), a)
    expect upload(ann, a, [good]).text_at("error") == "closed"
  })
}

test "of two uploads at once to rounds for one year, just one is taken" {
  with_server(() => {
    operator = log_in("operator")
    (rounds, ann) = ([open_round(operator), open_round(operator)], new_member(operator, "ann"))
    replies = simulate(only: [], () => {
      tasks.map_index(2, i => upload(ann, rounds[i], [row("MCU-32", "1")]))
    })

    (taken, refused) = if replies[0].status() == 200 { (0, 1) } else { (1, 0) }
    expect replies[taken].status() == 200 and is_taken_by(replies[refused], rounds[taken])
    expect ann.get("{rounds[taken]}/purchases").status() == 200
    expect ann.get("{rounds[refused]}/purchases").status() == 404
  })
}

test "a company that's invited again starts afresh" {
  with_server(() => {
    operator = log_in("operator")
    (a, b, ann) = (open_round(operator), open_round(operator), new_member(operator, "ann"))
    expect upload(ann, a, [row("MCU-32", "1")]).status() == 200
    close_round(operator, a)
    expect ann.delete("/me").status() == 204
    wait(1m)
    expect upload(new_member(operator, "ann"), b, [row("MCU-32", "1")]).status() == 200
  })
}
