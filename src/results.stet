// The routes for what a member learns from a round that has closed.
import json { Json }
import server/http { Request, SignedIn }
import server/verbs { Verbs }
import ./access
import ./benchmark { Benchmark }
import ./report { PartReport, Totals }
import ./state { database }

pub fn add_routes(edit router: http.Router<Text>) {
  router.with(http.Options { cpu: 2s }, group => {
    group.read("GET /rounds/:id/benchmarks", list_benchmarks)
    group.read("GET /rounds/:id/report", show_report)
  })
}

data BenchmarksReply is Json { currency: Text, benchmarks: List<Benchmark> }

fn list_benchmarks(caller: SignedIn<Text>, request: Request, id: Str) -> BenchmarksReply {
  database.read(request, state => {
    visible = access.viewer_for(state, caller).results(state, id)
    BenchmarksReply { currency: state.round(id).terms.currency, benchmarks: visible.benchmarks }
  })
}

data ReportReply is Json { currency: Text, totals: Totals, parts: List<PartReport> }

fn show_report(caller: SignedIn<Text>, request: Request, id: Str) -> ReportReply {
  database.read(request, state => {
    visible = access.viewer_for(state, caller).results(state, id)
    compared = report.compare(visible.own_orders, visible.benchmarks)
    ReportReply {
      currency: state.round(id).terms.currency,
      totals: compared.totals,
      parts: compared.parts,
    }
  })
}
