// Closing a round takes two changes. The first stops uploads and adds a job, and the second saves
// the benchmarks that the job has worked out, so other writers don't wait for the fitting.
import cores
import error
import tasks
import server/http { Request, Response, Staff }
import server/jobs
import server/private_rows
import server/saved_state { Tx }
import server/verbs { Verbs }
import ./benchmark { Benchmark }
import ./pools { Market }
import ./state { database, Publication, State }

// A job's value is its round's id.
data Closings {}
Closings is jobs.Queue { name = "closings" }

const job_options = jobs.Options {
  give_up: :not_ever,
  max_concurrent: 1,
  try_timeout: 2h,
  limits: tasks.Limits { cpu: :total(1h) },
}

pub fn add_routes(edit router: http.Router<Text>) {
  router.write("POST /rounds/:id/close", close_early)
  router.background(() => jobs.when_due(database, it => it.rounds.times(by => by.deadline), close))
  router.background(
    () => Closings {}.run(database, :one_peer, work_out_benchmarks, publish, job_options)
  )
}

fn close_early(caller: Staff<Text>, request: Request, id: Str) -> Response {
  database.write(request, caller, (state, tx) => {
    _ = state.open_round(id, tx.now)
    close(edit state, edit tx, id)
    http.empty(202)
  })
}

fn close(edit state: State, edit tx: Tx, id: Str) {
  var round = state.round(id)
  if round.status != :open { panic("only an open round is closed") }
  round.status = :closing
  state.rounds.put(id, round)
  Closings {}.add(edit tx, id, id)
}

// This is the only function that reads every member's purchases.
fn work_out_benchmarks(job: jobs.Job<Text>) -> List<Benchmark> {
  (state, accounts, round_id) = (database.state(), database.members(), job.value)

  // A member that was removed a moment ago may still have its rows.
  companies = state.companies.all().keys().filter(id => accounts.get(id) is not none)
  benchmarks = cores.compute(() => {
    var market = Market()
    for company in companies {
      stored = state.contributions.get((company, round_id)) else continue
      own = stored.read(private_rows.read_as(company)) else panic("a row is under its owner's key")
      market.add_company(own.orders)
    }

    benchmark.all_for(market, state.round(round_id).terms.thresholds)
  })

  benchmarks else fail error.unavailable("the fitting was interrupted")
}

fn publish(edit state: State, edit _tx: Tx, id: Text, benchmarks: List<Benchmark>) {
  var round = state.round(id)
  if round.status != :closing { panic("only a round that's closing has a job") }
  round.status = :published
  state.rounds.put(id, round)
  state.publications.insert(id, Publication { benchmarks })
}
