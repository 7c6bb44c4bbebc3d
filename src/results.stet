// The routes for what a member learns from a round that has closed.
import json { Json }
import server/http { Request, SignedIn }
import server/verbs { Verbs }
import ./access
import ./benchmark { Benchmark }
import ./pools { Scope }
import ./report { PartReport, Totals }
import ./state { State, database }

pub fn add_routes(edit router: http.Router<Text>) {
  router.with(http.Options { cpu: 2s }, group => {
    group.read("GET /rounds/:id/benchmarks", list_benchmarks)
    group.read("GET /rounds/:id/report", show_report)
  })
}

// A handler only passes on what a function below returns, since privacy.stet is about those.
fn list_benchmarks(caller: SignedIn<Text>, request: Request, id: Str) -> BenchmarksReply {
  claim if succeeds {
    any benchmarks_reply(_, viewer, round_id) returned reply {
      viewer.id == caller.id and round_id == id and identical(reply, result)
    }
  }

  database.read(request, state => benchmarks_reply(state, caller, id))
}

fn show_report(caller: SignedIn<Text>, request: Request, id: Str) -> ReportReply {
  claim if succeeds {
    any report_reply(_, viewer, round_id) returned reply {
      viewer.id == caller.id and round_id == id and identical(reply, result)
    }
  }

  database.read(request, state => report_reply(state, caller, id))
}

// A like-for-like curve has `ratio_at_1000`, and any other has `price_at_1000`.
pub data CurveReply {
  price_at_1000: F64?,
  ratio_at_1000: F64?,
  exponent: F64,
  spread_percent: F64,
  is_size_adjusted: Bool,
}

pub data BenchmarkReply { scope: Scope, companies: Int, curve: CurveReply }
pub data BenchmarksReply is Json { currency: Text, benchmarks: List<BenchmarkReply> }

fn reply_for(benchmark: Benchmark) -> BenchmarkReply {
  Benchmark { scope, companies, curve } = benchmark
  is_ratio = scope.kind() == :like_for_like
  BenchmarkReply {
    scope,
    companies,
    curve: CurveReply {
      price_at_1000: if is_ratio { none } else { curve.price_at_1000 },
      ratio_at_1000: if is_ratio { curve.price_at_1000 } else { none },
      exponent: curve.exponent,
      spread_percent: curve.spread_percent,
      is_size_adjusted: curve.is_size_adjusted,
    },
  }
}

pub fn benchmarks_reply(state: State, caller: SignedIn<Text>, id: Str) -> BenchmarksReply {
  claim if succeeds {
    state.publication(id) is some(published)
      and identical(
        result.benchmarks,
        access.opened_by(state.uploaded(caller.id, id), published.benchmarks)
          .map(it => reply_for(it)),
      )
  }

  visible = access.viewer_for(state, caller).results(state, id)
  BenchmarksReply {
    currency: state.round(id).terms.currency,
    benchmarks: visible.benchmarks.map(it => reply_for(it)),
  }
}

pub data ReportReply is Json { currency: Text, totals: Totals, parts: List<PartReport> }

pub fn report_reply(state: State, caller: SignedIn<Text>, id: Str) -> ReportReply {
  visible = access.viewer_for(state, caller).results(state, id)
  compared =
    report.compare(visible.own_orders, visible.benchmarks, part => state.references.get((id, part)))
  ReportReply {
    currency: state.round(id).terms.currency,
    totals: compared.totals,
    parts: compared.parts,
  }
}
