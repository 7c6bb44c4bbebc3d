// Closing a round, which benchmarks appear, and who sees them.
import tasks
import server/scenarios { day, kill, start, wait }
import ../drawn { Bought, Listed }
import ../main { with_server }
import ../model
import ../samples { dated, terms_asking }
import ./clients {
  Buyers, await_benchmarks, close_round, five_buyers, log_in, new_member, open_round, row,
  set_references, upload,
}
import ./replies { compared_for, published_to, seen_by }

with scenarios

test "a round closes at its deadline, and then takes no changes" {
  with_server(() => {
    Buyers { operator, round, ann, .. } = five_buyers()
    wait(day * 6)
    expect ann.get("{round}/benchmarks").text_at("error") == "not_published"
    kill()
    wait(day)
    start([])
    expect upload(ann, round, [row("R-10K", "1")]).text_at("error") == "closed"
    await_benchmarks(ann, round)
    expect seen_by(ann, round) == ["MCU-32", "passives", "R-10K"]
    expect ann.delete("{round}/purchases").status() == 409
    expect operator.post("{round}/parts", samples.catalog_json).status() == 409
    expect operator.post("{round}/close", "").status() == 409
  })
}

test "each round closes under its own thresholds" {
  with_server(() => {
    operator = log_in("operator")
    (ann, rivals) =
      (new_member(operator, "ann"), List.filled_by(6, i => new_member(operator, "bo{i}")))
    rounds = [(8, 25, 2026), (7, 25, 2025), (7, 24, 2024)].map(((companies, share, year)) => {
      open_round(operator, terms_asking(companies, share, year))
    })

    // Seven companies place eight orders, and Ann's two are a quarter of the pieces.
    for index, round in rounds {
      rows = dated(2026 - index, [row("MCU-32", "2"), "PO2,2026-06-01,MCU-32,1000,piece,3,USD,"])
      expect upload(ann, round, rows).status() == 200
      for rival in rivals { expect upload(rival, round, rows[..1]).status() == 200 }
    }

    for round in rounds { close_round(operator, round) }
    expect rounds.map(round => seen_by(ann, round).size) == [0, 1, 0]
    expect ann.get("{rounds[1]}/benchmarks").int_at("benchmarks.0.companies") == 7
  })
}

test "a company counts once, however often it uploads or joins" {
  with_server(() => {
    Buyers { operator, round, ann, rivals } = five_buyers()
    expect upload(ann, round, [row("MCU-32", "2")]).status() == 200
    expect rivals[0].delete("/me").status() == 204
    wait(1m)
    expect upload(new_member(operator, "bo"), round, [row("MCU-32", "2")]).status() == 200
    close_round(operator, round)
    expect seen_by(rivals[1], round) == ["MCU-32"]
    expect ann.get("{round}/benchmarks").int_at("benchmarks.0.companies") == 5
  })
}

test "a member sees benchmarks only for families that it contributed to in that round" {
  with_server(() => {
    Buyers { operator, round, .. } = five_buyers()
    others = ["di", "ed", "flo", "gus"].map(name => new_member(operator, name))
    for index, part in ["MCU-32", "C-100N", "R-10K"] {
      expect upload(others[index], round, [row(part, "1")]).status() == 200
    }

    expect upload(others[3], open_round(operator), [row("MCU-32", "1")]).status() == 200
    close_round(operator, round)
    expect seen_by(others[0], round) == ["MCU-32"]
    expect seen_by(others[1], round) == ["passives"]
    expect seen_by(others[2], round) == ["passives", "R-10K"]
    expect seen_by(others[3], round) == []
    expect operator.get("{round}/benchmarks").status() == 403
  })
}

test "two rounds at once publish and show just what a plain model does" (
  drawn_rounds: [model.Round; 2],
) {
  set_time_limit(5m)
  with_server(() => {
    operator = log_in("operator")
    members = List.filled_by(model.companies, i => new_member(operator, "buyer{i}"))
    rounds = List.filled_by(drawn_rounds.size, index => {
      asked = drawn_rounds[index]
      open_round(operator, terms_asking(asked.min_companies, asked.max_share * 10, 2026 - index))
    })

    for index, round in rounds {
      priced = Listed.all.filter(part => drawn_rounds[index].has_reference[Int(part)])
      expect set_references(operator, round, priced.map(it => (it.number, "2"))).status() == 200
      for company, own in drawn_rounds[index].uploads {
        orders = Listed.all.filter_map(part => own[Int(part)].map(pieces => Bought {
          part,
          month: 5,
          pieces,
          cents: 50,
        }))

        rows = dated(2026 - index, drawn.whole_rows(orders))
        status = upload(members[company], round, rows).status()
        expect status == if orders.is_empty() { 400 } else { 200 }
      }
    }

    for index, round in rounds {
      close_round(operator, round)
      for company, member in members {
        expect published_to(member, round).sorted_by(it => it.name[..])
          == drawn_rounds[index].seen_by(company)
        expect compared_for(member, round) == drawn_rounds[index].compared_for(company)
      }
    }
  })
}

test "a member that leaves before closing isn't counted, and one that leaves after changes nothing" {
  is_before = each(true, false)
  with_server(() => {
    Buyers { operator, round, ann, rivals } = five_buyers()
    if is_before { expect rivals[0].delete("/me").status() == 204 }
    close_round(operator, round)
    if not is_before { expect rivals[0].delete("/me").status() == 204 }
    wait(1m)
    expect seen_by(ann, round).size == if is_before { 0 } else { 3 }
  })
}

test "uploads that race with closing are either counted or refused" {
  with_server(() => {
    Buyers { operator, round, ann, .. } = five_buyers()
    late = [new_member(operator, "di"), new_member(operator, "ed")]
    statuses = simulate(only: [], () => tasks.map_index(3, i => {
      if i == 2 { return operator.post("{round}/close", "").status() }
      upload(late[i], round, [row("MCU-32", "2")]).status()
    }))

    await_benchmarks(ann, round)
    expect statuses[..2].all(status => status is 200 | 409)
    accepted = statuses.count(status => status == 200)
    expect ann.get("{round}/benchmarks").int_at("benchmarks.0.companies") == 5 + accepted
  })
}

test "whatever fails, an acknowledged upload is counted and an acknowledged closing finishes" {
  set_time_limit(5m)
  with_server(() => {
    Buyers { operator, round, ann, .. } = five_buyers()
    di = new_member(operator, "di")
    (uploaded, closed) = simulate(() => {
      replies = (upload(di, round, [row("MCU-32", "2")]), operator.post("{round}/close", ""))
      wait(2s)
      replies
    })

    if closed.end is not :status(202) { _ = operator.post("{round}/close", "") }
    await_benchmarks(ann, round)
    is_saved = di.get("{round}/purchases").status() == 200
    if uploaded.end is :status(200) { expect is_saved }
    counted = ann.get("{round}/benchmarks").int_at("benchmarks.0.companies")
    expect counted == if is_saved { 6 } else { 5 }
  })
}
