// Closing a round takes two changes. The first stops uploads and adds a job, and the second saves
// the benchmarks that the job has worked out, so other writers don't wait for the fitting.
import cores
import error
import tasks
import server/http { Request, Response, Staff }
import server/jobs
import server/members { Members }
import server/private_rows
import server/saved_state { Tx }
import server/verbs { Verbs }
import ./benchmark { Benchmark }
import ./curve
import ./orders { Order }
import ./pools { Market }
import ./state { database, State }

// A job's value is its round's id.
data Closings {}
Closings is jobs.Queue { name = "closings" }

const job_options = jobs.Options {
  give_up: :not_ever,
  max_concurrent: 1,
  try_timeout: 2h,
  limits: tasks.Limits { cpu: :total(1h) },
}

pub fn add_routes(edit router: http.Router<Text>) {
  router.write("POST /rounds/:id/close", close_early)
  router.background(() => jobs.when_due(database, it => it.rounds.times(by => by.deadline), close))
  router.background(
    () => Closings {}.run(database, :one_peer, work_out_benchmarks, publish, job_options)
  )
}

fn close_early(caller: Staff<Text>, request: Request, id: Str) -> Response {
  database.write(request, caller, (state, tx) => {
    _ = state.open_round(id, tx.now)
    close(edit state, edit tx, id)
    http.empty(202)
  })
}

fn close(edit state: State, edit tx: Tx, id: Str) {
  var round = state.round(id)
  if round.status != :open { panic("only an open round is closed") }
  round.status = :closing
  state.rounds.put(id, round)
  Closings {}.add(edit tx, id, id)
}

fn work_out_benchmarks(job: jobs.Job<Text>) -> List<Benchmark> {
  claim if succeeds {
    any benchmarks_for(_, _, round_id) returned made {
      round_id == job.value and identical(made, result)
    }
  }

  (state, accounts, round_id) = (database.state(), database.members(), job.value)
  cores.compute(() => benchmarks_for(state, accounts, round_id))
    else fail error.unavailable("the fitting was interrupted")
}

// One entry for each company, which is empty if it has uploaded nothing or has lost its account.
spec fn uploads_to(state: State, accounts: Members, round_id: Str) -> [List<Order>] {
  state.companies.entries().map(((company, _)) => {
    if accounts.get(company) is none { [] } else { state.uploaded(company, round_id) }
  })
}

fn benchmarks_for(state: State, accounts: Members, round_id: Str) -> List<Benchmark> {
  // A curve is fitted only to orders that were uploaded to this round, and meet its thresholds.
  claim before curve.fit(purchases, _) {
    pools.were_uploaded(
      purchases,
      uploads_to(state, accounts, round_id),
      state.references_in(round_id),
    )
      and state.rounds.row(round_id) is some(round)
      and pools.meets(purchases, round.terms.thresholds)
  }

  // Nothing is published about a part or a family that too few companies bought.
  claim if succeeds {
    state.rounds.row(round_id) is some(round) and every made in result {
      made.has_enough_buyers(uploads_to(state, accounts, round_id), round.terms.thresholds)
    }
  }

  benchmark.all_for(market_for(state, accounts, round_id), state.round(round_id).terms.thresholds)
}

// This is the only function that reads every member's purchases.
fn market_for(state: State, accounts: Members, round_id: Str) -> Market {
  claim result.uploads == uploads_to(state, accounts, round_id)
  claim identical(result.references, state.references_in(round_id))

  var market = Market(state.references_in(round_id))
  for done, company in state.companies.all().keys() {
    invariant market.uploads == uploads_to(state, accounts, round_id)[..done]

    // A member that was removed a moment ago may still have its rows.
    if accounts.get(company) is not none
        and state.contributions.get((company, round_id)) is some(stored) {
      own = stored.read(private_rows.read_as(company)) else panic("a row is under its owner's key")
      market.add_company(own.orders)
    } else {
      market.add_company([])
    }
  }

  market
}

fn publish(edit state: State, edit _tx: Tx, id: Text, benchmarks: List<Benchmark>) {
  claim if succeeds {
    state.publication(id) is some(saved) and identical(saved.benchmarks, benchmarks)
  }

  state.publish(id, benchmarks)
}
