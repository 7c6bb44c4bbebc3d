// Runs rounds on the built server with a full catalog and the largest files, which members upload
// at the same time. The server is killed while it works out the benchmarks.
import error
import exec
import json
import settings
import tasks
import web

const companies = 5
const parts = 50_000
const parts_per_request = 2500  // With three aliases each, that's as many as a request takes.
const password = "a long password"
const header = "order,date,part,quantity,unit,price,currency\n"

// Starts the server, and waits until it says that it's ready.
fn start() -> exec.Child {
  program = settings.program("PROGRAM") else panic("PROGRAM isn't set")
  options = exec.Start {
    output: :pipe,
    error: :inherit,
    overrides: exec.any_environment(),
    settings: [
      exec.EnvVar { name: "OPERATOR_NAME", value: "operator" },
      exec.EnvVar { name: "OPERATOR_PASSWORD", value: password },
    ],
  }

  :started(server) = exec.start(program, options) else panic("the server didn't start")
  if Exec.stream(server, :output)?.next() is none { panic("the server didn't start") }
  server
}

fn sign_in(path: Url, body: json.Whole) -> web.Client {
  url = settings.url("URL") else panic("URL isn't set")
  var client = web.Client { site: web.site(url), timeout: 60s }
  token = client.post(path, :json(body)).json().at("token").text()
  client.auth = web.bearer_from_secret(token, url)
  client
}

fn new_member(operator: web.Client, name: Str) -> web.Client {
  invited = operator.post("/invitations", :json(json.object().put("company", name).finish()))
  login = json.object().put("name", name).put("password", password)
  sign_in("/join", login.put("invitation", invited.json().at("code").text()).finish())
}

fn open_round(operator: web.Client, year: Int) -> Text {
  terms = json.object()
    .put("year", year)
    .put("closes_at", "{Clock.now() + 24h}")
    .put("currency", "USD")
    .object("thresholds", json.object().put("min_companies", 5).put("max_share_percent", 40))
  operator.post("/rounds", :json(terms.finish())).json().at("id").text()
}

fn part_number(part: Int) -> Text { "P{part.zero_pad(99)}" }

type Shape = one_family | shared_trunk | own_trunks

// Each is about as long as a family may be.
fn Shape.family(self, part: Int) -> Text {
  match self {
    :one_family => "f".repeat(100)
    :shared_trunk => "{"f/".repeat(48)}{part % 1000}"
    :own_trunks => "{part.zero_pad(6)}{"/f".repeat(47)}"
  }
}

data Listing { number: Text, family: Text, aliases: List<Text> }
data NewParts is json.Json { parts: List<Listing> }

fn add_parts(operator: web.Client, round: Str, shape: Shape, first: Int, count: Size) -> Int {
  listings = List.filled_by(count, offset => {
    part = first + offset
    Listing {
      number: part_number(part),
      family: shape.family(part),
      aliases: ["A{part}", "B{part}-TR", "C{part}{"-TR".repeat(30)}"],
    }
  })

  body = json.encode(NewParts { parts: listings })
  sent = operator.send("/rounds/{round}/parts", web.Request { method: "POST", body: :json(body) })
  sent.status() else panic("the catalog got no reply")
}

// Everyone pays 1 a piece, except that company 0 pays 20 for part 7.
fn upload(member: web.Client, round: Str, year: Int, company: Int, lines: Int) -> Int {
  var file: Text = header
  for part in 0..lines {
    price = if company == 0 and part == 7 { 20 } else { 1 }
    pieces = 1000 * (company + 1)
    file.add("{part.zero_pad(200)},{year}-05-01,{part_number(part)},{pieces},piece,{price},USD\n")
  }

  send_file(member, round, file)
}

fn send_file(member: web.Client, round: Str, file: Str) -> Int {
  request = web.Request { method: "PUT", body: :bytes("text/csv", file) }
  member.send("/rounds/{round}/purchases", request).status() else panic("an upload got no reply")
}

fn add_file(member: web.Client, round: Str, file: Str, key: Text) -> Int {
  request = web.Request {
    method: "POST",
    headers: [("idempotency-key", key)],
    body: :bytes("text/csv", file),
  }

  member.send("/rounds/{round}/purchases", request).status() else panic("a file got no reply")
}

fn fetch(member: web.Client, path: Url) -> json.Tree {
  member.request(path, web.Request { max_body: 64 << 20 }).json().root().tree()
}

fn confirm(what: Literal, holds: Bool) {
  if not holds { fail error.other("it isn't true that {what}") }
}

// An unlisted line may hold anything, up to the limit on a file's size.
fn try_huge_cells(member: web.Client, round: Str, year: Int) {
  for column in 0..7 {
    for filler in ["a-", "--", "TR", "  ", "99", "µ", `""`] {
      var cells: List<Text> = List.filled(7, "x")
      cells[column] = "\"{filler.repeat(8_000_000)}\""
      file = "{header}PO1,{year}-05-01,A0,1,piece,1,USD\n{cells.join(",")}\n"
      confirm("a huge cell on an unlisted line is ignored", send_file(member, round, file) == 200)
    }
  }
}

// Fills a member's purchases with lines of the greatest size and cost. Five have order numbers that
// come to more than the store takes in one change.
fn try_adding_files(member: web.Client, round: Str, year: Int) {
  rest = "{year}-05-01,A0,1000000000000,piece,1,USD\n"
  confirm("a member starts again", send_file(member, round, "{header},{rest}") == 200)
  for index in 0..5 {
    file = "{header}{"{index}".repeat(16_000_000)},{rest}"
    confirm("a huge order number is taken", add_file(member, round, file, "{index}") == 200)
  }

  var file: Text = header
  for part in 6..parts {
    file.add("{part.zero_pad(190)},{year}-05-01,{part_number(part)},1000000000000,piece,1,USD\n")
  }

  confirm("the largest file is added", add_file(member, round, file, "largest") == 200)
  confirm("its retry adds nothing", add_file(member, round, file, "largest") == 200)
  confirm("one more line is refused", add_file(member, round, "{header},{rest}", "more") == 413)
  own = fetch(member, "/rounds/{round}/purchases")
  confirm("every added order is kept", own.at("orders").items().count() == parts - 5)
}

fn fill_catalog(operator: web.Client, round: Str, shape: Shape) {
  confirm(
    "a long list is refused",
    add_parts(operator, round, shape, 0, parts_per_request + 1) == 413,
  )
  for first in 0..parts by parts_per_request {
    confirm("parts are added", add_parts(operator, round, shape, first, parts_per_request) == 204)
  }

  confirm("a full catalog takes no more", add_parts(operator, round, shape, parts, 1) == 409)
}

fn await_benchmarks(operator: web.Client, round: Str) {
  deadline = Clock.monotonic() + 2m
  while fetch(operator, "/rounds/{round}").at("status").text() != "published" {
    confirm("closing finishes after a kill", Clock.monotonic() < deadline)
    _ = tasks.sleep(100ms)
  }
}

// `member` is company 0.
fn check_results(member: web.Client, round: Str) {
  own = fetch(member, "/rounds/{round}/purchases")
  confirm("every order is kept", own.at("orders").items().count() == parts)
  visible = fetch(member, "/rounds/{round}/benchmarks")
  confirm("every part has a benchmark", visible.at("benchmarks").items().count() == parts)
  report = fetch(member, "/rounds/{round}/report")
  confirm(
    "the overpaid part is first",
    report.at("parts").item(0).at("part").text() == part_number(7),
  )
  confirm("its savings are found", report.at("totals").at("part_savings").float() == 19_000.0)
}

data Entry { part: Text, price: Int }
data NewReferences is json.Json { references: List<Entry> }

// Each part's reference is one more than its number. The spellings are as long as they may be.
fn set_references(operator: web.Client, round: Str, first: Int, count: Size) -> Int {
  references = List.filled_by(count, offset => {
    Entry { part: "{part_number(first + offset)}{"/TR".repeat(300)}", price: first + offset + 1 }
  })

  request = web.Request { method: "POST", body: :json(json.encode(NewReferences { references })) }
  operator.send("/rounds/{round}/references", request).status() else panic("there was no reply")
}

// Each part has one buyer, who pays its reference, except that part 7 costs 20 times as much.
fn try_like_for_like(operator: web.Client, members: [web.Client], year: Int) {
  round = open_round(operator, year)
  fill_catalog(operator, round, :shared_trunk)
  confirm("too many references are refused", set_references(operator, round, 0, 10_001) == 413)
  for company, member in members {
    first = company * 10_000
    confirm("references are set", set_references(operator, round, first, 10_000) == 200)
    var file: Text = header
    for part in first..first + 10_000 {
      price = (part + 1) * if part == 7 { 20 } else { 1 }
      file.add(",{year}-05-01,A{part},1000,piece,{price},USD\n")
    }

    confirm("thin parts are taken", send_file(member, round, file) == 200)
  }

  _ = operator.post("/rounds/{round}/close", :empty)
  await_benchmarks(operator, round)
  visible = fetch(members[0], "/rounds/{round}/benchmarks")
  confirm("every family has a benchmark", visible.at("benchmarks").items().count() == 1000)
  report = fetch(members[0], "/rounds/{round}/report")
  confirm(
    "only part 7 has savings",
    report.at("totals").at("reference_savings").float() == 152_000.0,
  )
}

fn main() {
  var server = start()
  operator =
    sign_in("/login", json.object().put("name", "operator").put("password", password).finish())
  members = List.filled_by(companies, company => new_member(operator, "company{company}"))
  for shape in Shape.all {
    year = 2020 + Int(shape)
    round = open_round(operator, year)
    fill_catalog(operator, round, shape)
    if shape == :one_family { try_huge_cells(members[0], round, year) }
    if shape == :own_trunks { try_adding_files(members[0], round, year) }
    statuses =
      tasks.map_index(companies, company => upload(members[company], round, year, company, parts))
    confirm("the largest files are taken", statuses.all(status => status == 200))
    confirm("a longer file is refused", upload(members[0], round, year, 0, parts + 1) == 413)

    _ = operator.post("/rounds/{round}/close", :empty)
    _ = exec.stop(server, :kill, 0s)
    server = start()
    await_benchmarks(operator, round)
    check_results(members[0], round)
  }

  try_like_for_like(operator, members, 2019)
  confirm("the server stops cleanly", exec.stop(server, :term, 30s) is :exited(0))
}
