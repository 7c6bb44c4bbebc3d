// Sending a file again under its `Idempotency-Key`.
import sim
import tasks
import server/scenarios { TestClient, day, kill, start, wait }
import ../main { with_either_version, with_server }
import ../samples { dated, terms_for }
import ./added_files { first_file, first_receipt, freight, p_and_q, pieces_of_p }
import ./clients {
  add_file, list_part, log_in, new_member, open_round, round_with, row, upload, with_key,
}
import ./replies { spends_shown, totals_shown }

with scenarios

const second_file: List<Text> = ["PO2,2026-05-04,P,1000,piece,2.00,USD,"]
const second_receipt = `{"matched_lines":1,"orders":2,"spend":4000.00,"unmatched_lines":[]}`

test "a file that was thrown out counts again under its old key" {
  with_server(() => {
    operator = log_in("operator")
    (round, ann) = (round_with(operator, p_and_q), new_member(operator, "ann"))
    (q1, q2) = (with_key(ann, "q1"), with_key(ann, "q2"))
    for _ in 0..2 {
      expect upload(q1, round, first_file).body == first_receipt
      expect spends_shown(ann, round) == ["2000.00"]
      expect add_file(q2, round, second_file).body == second_receipt
      expect spends_shown(ann, round) == ["2000.00", "2000.00"]
    }

    kill()
    start([])
    retried = add_file(q2, round, second_file)
    expect retried.body == second_receipt and retried.header("x-already-done") == "1"
    other = add_file(q2, round, first_file)
    expect other.status() == 409 and other.text_at("error") == "key_reused"
    expect other.header("x-key-conflict") == "key_reused"
    expect spends_shown(ann, round) == ["2000.00", "2000.00"]

    for _ in 0..2 {
      expect with_key(ann, "q3").delete("{round}/purchases").status() == 204
      expect ann.get("{round}/purchases").status() == 404
      expect add_file(q2, round, second_file).body == first_receipt
      expect spends_shown(ann, round) == ["2000.00"]
    }
  })
}

test "starting again in one round frees no key in another" {
  with_server(() => {
    operator = log_in("operator")
    (round, other) = (round_with(operator, p_and_q), open_round(operator, terms_for(2025)))
    ann = new_member(operator, "ann")
    expect add_file(with_key(ann, "q2"), round, second_file).body == first_receipt
    expect upload(ann, other, dated(2025, [row("R-10K", "1")])).status() == 200
    expect ann.delete("{other}/purchases").status() == 204
    expect add_file(with_key(ann, "q2"), round, second_file).body == first_receipt
    expect ann.get("{round}/purchases").int_at("orders.0.pieces") == 1000
  })
}

test "a file that's sent twice at once under one key counts once, even if it races with an upload" {
  with_server(() => {
    operator = log_in("operator")
    (round, ann) = (round_with(operator, p_and_q), with_key(new_member(operator, "ann"), "q2"))
    statuses = simulate(only: [], () => tasks.map_index(3, i => {
      if i == 0 { return upload(ann, round, first_file).status() }
      add_file(ann, round, second_file).status()
    }))

    expect statuses == [200, 200, 200]
    expect add_file(ann, round, second_file).body == second_receipt
    expect spends_shown(ann, round) == ["2000.00", "2000.00"]
  })
}

test "whatever fails, a retry that overlaps its first try gets a 200 only if the file is saved" {
  set_time_limit(5m)
  with_server(() => {
    operator = log_in("operator")
    (round, ann) = (round_with(operator, p_and_q), with_key(new_member(operator, "ann"), "q2"))
    expect upload(ann, round, first_file).status() == 200
    tries = simulate(() => tasks.map_index(2, _ => add_file(ann, round, second_file)))
    shown = spends_shown(ann, round)
    expect shown == ["2000.00", "2000.00"]
      or (shown == ["2000.00"] and tries.all(it => it.end is not :status(200)))
  })
}

test "a retry gets its first receipt, though more of its lines are in the catalog by now" {
  with_server(() => {
    operator = log_in("operator")
    (round, ann) = (round_with(operator, p_and_q), with_key(new_member(operator, "ann"), "q2"))
    rows = [row("LATE", "1")] + second_file + [freight]
    receipt = first_receipt.replace("[]", "[2,4]")
    expect add_file(ann, round, rows).body == receipt
    list_part(operator, round, "LATE")
    expect add_file(ann, round, rows).body == receipt
    expect spends_shown(ann, round) == ["2000.00"]
  })
}

test "a key is its member's own, and can't be empty" {
  with_server(() => {
    operator = log_in("operator")
    (round, ann, bo) =
      (round_with(operator, p_and_q), new_member(operator, "ann"), new_member(operator, "bo"))
    expect add_file(with_key(ann, "q2"), round, first_file).body == first_receipt
    expect add_file(with_key(bo, "q2"), round, second_file).body == first_receipt
    expect add_file(with_key(bo, " "), round, first_file).text_at("error") == "odd_key"
    expect spends_shown(bo, round) == ["2000.00"]
  })
}

// A file that got a 200, and hasn't been replaced or withdrawn since.
data Counted { round: Text, key: Text?, pieces: Int, day: Int, receipt: Text }

fn pieces_in(counted: [Counted], round: Str) -> Int {
  counted.filter(it => it.round == round).sum(it => it.pieces)
}

// There are few keys and files, so that they often come again.
test "whatever its key, a file that gets a 200 counts once, until it's thrown out" (
  _seed: sim.Seed,
) {
  set_time_limit(5m)
  with_server(() => {
    operator = log_in("operator")
    paths = [open_round(operator, terms_for(2025)), open_round(operator, terms_for(2026))]
    ann = new_member(operator, "ann")
    var counted = List<Counted>(), today = 0
    for _ in 0..30 {
      (year, pieces) = (sim.one_of([2026, 2026, 2025]), sim.one_of([1, 100]))
      round = paths[year - 2025]
      key: Text? = if Sim.below(4) < 3 { "q{Sim.below(2)}" } else { none }
      sender = key.map(it => with_key(ann, it)) else ann
      rows = ["PO1,{year}-02-03,R-10K,{pieces},piece,1,USD,"]
      same_key = counted.filter(it => key is not none and it.key == key)
      match Sim.below(10) {
        0..=5 => {
          reply = add_file(sender, round, rows)
          if same_key.first_where(it => it.round == round and it.pieces == pieces) is some(first) {
            expect reply.status() == 200 and reply.body == first.receipt
          } else if same_key.any(it => it.day == today) {
            expect reply.status() == 409 and reply.text_at("error") == "key_reused"
          } else {
            counted.push(Counted { round, key, pieces, day: today, receipt: reply.body })
            expect reply.json_at("spend") == "{pieces_in(counted, round)}.00"
          }
        }
        6 => {
          expect upload(sender, round, rows).json_at("spend") == "{pieces}.00"
          counted.retain(it => it.round != round)
          counted.push(Counted { round, key: none, pieces, day: today, receipt: "" })
        }
        7 => {
          status = sender.delete("{round}/purchases").status()
          expect status == if pieces_in(counted, round) > 0 { 204 } else { 404 }
          counted.retain(it => it.round != round)
        }
        8 if today < 5 => {  // The rounds close within a week.
          wait(day)
          today += 1
        }
        else => {
          kill()
          start([])
        }
      }

      for path in paths {
        expect totals_shown(ann, path)[0].0 == pieces_in(counted, path)
      }
    }
  })
}

test "a key that an earlier version took holds just while its file counts" {
  with_either_version(() => {
    operator = log_in("operator")
    (round, ann) = (round_with(operator, p_and_q), new_member(operator, "ann"))
    (q1, q2) = (with_key(ann, "q1"), with_key(ann, "q2"))
    start(["VERSION=earlier"])
    expect add_file(q2, round, second_file).body == first_receipt
    expect add_file(with_key(ann, "both"), round, first_file + pieces_of_p(1)).status() == 200
    start(["VERSION=this"])
    expect ann.delete("{round}/purchases").status() == 204
    start(["VERSION=earlier"])
    expect add_file(q1, round, first_file).body == first_receipt

    start(["VERSION=this"])
    expect add_file(q1, round, first_file).body == first_receipt
    expect add_file(q1, round, second_file).text_at("error") == "key_reused"
    expect add_file(q2, round, second_file).body == second_receipt
    expect add_file(q2, round, second_file).status() == 200
    expect spends_shown(ann, round) == ["2000.00", "2000.00"]
    expect add_file(with_key(ann, "both"), round, first_file + pieces_of_p(1)).status() == 200
    expect spends_shown(ann, round) == ["4002.00", "2000.00"]

    expect upload(q1, round, first_file).body == first_receipt
    expect add_file(q1, round, first_file).status() == 200
    expect spends_shown(ann, round) == ["4000.00"]
  })
}
