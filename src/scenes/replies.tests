// Reads what the server shows a client, as values that a scene can compare.
import json
import server/scenarios { Reply, TestClient }
import ../drawn { Listed }
import ../model
import ../orders { Money }
import ../pools { Scope }

data Spelled is json.Json { spelling: Text, reference_price: json.RawJson? }

// Each spelling in the catalog that shows a reference, as in "M1=1 M2=2".
pub fn references_shown(client: TestClient, round: Str) -> Text {
  listed = client.get("{round}/parts").json_at("parts")
  page = json.try_decode<List<Spelled>>(listed) else panic("it's a page of the catalog")
  page.filter_map(it => it.reference_price.map(price => "{it.spelling}={price.text()}")).join(" ")
}

pub fn unmatched_in(receipt: Reply) -> List<Int> {
  json.try_decode<List<Int>>(receipt.json_at("unmatched_lines")) else panic("they're line numbers")
}

pub fn spends_shown(member: TestClient, round: Str) -> List<Text> {
  reply = member.get("{round}/purchases")
  List.filled_by(reply.int_at("orders.size"), index => reply.json_at("orders.{index}.spend"))
}

data Shown is json.Json { part: Text, pieces: Int, spend: Money }

// The pieces and the cents of each part in `Listed`.
pub fn totals_shown(member: TestClient, round: Str) -> List<(Int, Int)> {
  reply = member.get("{round}/purchases")
  listed = if reply.status() == 404 { "[]" } else { reply.json_at("orders") }
  shown = json.try_decode<List<Shown>>(listed) else panic("it's a list of orders")
  Listed.all[..].map(part => {
    own = shown.filter(it => it.part == part.number)
    (own.sum(it => it.pieces), own.sum(it => it.spend.units))
  })
}

data Seen is json.Json { scope: Scope, companies: Int }

// As `model.Published` has it.
fn name_of(scope: Scope) -> Text {
  scope.part else "{scope.family}{if scope.basis is none { "" } else { "*" }}"
}

pub fn published_to(member: TestClient, round: Str) -> List<model.Published> {
  listed = member.get("{round}/benchmarks").json_at("benchmarks")
  benchmarks = json.try_decode<List<Seen>>(listed) else panic("it's a list of benchmarks")
  benchmarks.map(it => model.Published {
    name: name_of(it.scope),
    family: it.scope.family,
    companies: it.companies,
  })
}

data Against { scope: Scope }
data Compared is json.Json { part: Text, benchmark: Against? }

// Each part in the member's report, with the name of its benchmark.
pub fn compared_for(member: TestClient, round: Str) -> Map<Text, Text?> {
  listed = member.get("{round}/report").json_at("parts")
  rows = json.try_decode<List<Compared>>(listed) else panic("it's a list of rows")
  Map.of(rows, it => (it.part, it.benchmark.map(found => name_of(found.scope))))
}

// The part or family of each benchmark that the member can see.
pub fn seen_by(member: TestClient, round: Str) -> List<Text> {
  published_to(member, round).map(it => it.name)
}
