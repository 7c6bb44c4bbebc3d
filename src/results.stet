// The routes for what a member learns from a round that has closed.
import json { Json }
import server/http { Request, SignedIn }
import server/verbs { Verbs }
import ./access
import ./benchmark { Benchmark }
import ./state { database }

pub fn add_routes(edit router: http.Router<Text>) {
  router.with(http.Options { cpu: 2s }, group => {
    group.read("GET /rounds/:id/benchmarks", list_benchmarks)
  })
}

data BenchmarksReply is Json { currency: Text, benchmarks: List<Benchmark> }

fn list_benchmarks(caller: SignedIn<Text>, request: Request, id: Str) -> BenchmarksReply {
  database.read(request, state => {
    visible = access.viewer_for(state, caller).results(state, id)
    BenchmarksReply { currency: state.round(id).terms.currency, benchmarks: visible.benchmarks }
  })
}
