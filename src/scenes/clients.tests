// The steps that scenes take as the operator and as members.
import json
import server/scenarios { Reply, TestClient, anonymous, as_user, becomes_true }
import ../samples

pub fn try_login(name: Str) -> Reply {
  anonymous().post("/login", "name={name}&password={name}+password", :form)
}

pub fn log_in(name: Str) -> TestClient { as_user(name).with_login(try_login(name)) }

pub fn with_key(client: TestClient, key: Str) -> TestClient {
  client.with_header("idempotency-key", key)
}

// Returns the invitation's code.
pub fn invite(operator: TestClient, company: Str) -> Text {
  operator.post("/invitations", json.object().put("company", company).finish()).text_at("code")
}

pub fn join(name: Str, code: Str) -> Reply {
  login = json.object().put("name", name).put("password", "{name} password")
  anonymous().post("/join", login.put("invitation", code).finish())
}

pub fn new_member(operator: TestClient, name: Str) -> TestClient {
  as_user(name).with_login(join(name, invite(operator, "{name} Ltd")))
}

// Returns the new round's path.
pub fn open_round(operator: TestClient, terms: Str = samples.terms_json) -> Text {
  round = "/rounds/{operator.post("/rounds", terms).text_at("id")}"
  expect operator.post("{round}/parts", samples.catalog_json).status() == 204
  round
}

pub data Listing {
  number: Text,
  family: Text = "chips",
  reel_size: Int? = none,
  aliases: List<Text> = [],
}

data NewParts is json.Json { parts: List<Listing> }

pub fn try_listing(operator: TestClient, round: Str, parts: [Listing]) -> Reply {
  operator.post("{round}/parts", json.encode(NewParts { parts }))
}

pub fn list_parts(operator: TestClient, round: Str, parts: [Listing]) {
  expect try_listing(operator, round, parts).status() == 204
}

pub fn list_part(
  operator: TestClient,
  round: Str,
  number: Str,
  aliases: List<Text> = [],
  family: Str = "chips",
) {
  list_parts(operator, round, [Listing { number, family, aliases }])
}

// Opens a round that lists these parts as well as the usual ones.
pub fn round_with(operator: TestClient, parts: [Listing]) -> Text {
  round = open_round(operator)
  list_parts(operator, round, parts)
  round
}

// Returns their paths, with the newer first.
pub fn oldest_two_rounds(client: TestClient) -> List<Text> {
  listed = client.get("/rounds")
  size = listed.int_at("rounds.size")
  [size - 2, size - 1].map(index => "/rounds/{listed.text_at("rounds.{index}.id")}")
}

// Each entry is a spelling, and its price as JSON.
pub fn set_references(operator: TestClient, round: Str, entries: [(Text, Text)]) -> Reply {
  listed = entries.map(((part, price)) => "\{\"part\":{json.quote(part)},\"price\":{price}}")
  operator.post("{round}/references", "\{\"references\":[{listed.join(",")}]}")
}

pub fn upload(member: TestClient, round: Str, rows: [Text]) -> Reply {
  member.put("{round}/purchases", samples.csv_of(rows), :text)
}

pub fn add_file(member: TestClient, round: Str, rows: [Text]) -> Reply {
  member.post("{round}/purchases", samples.csv_of(rows), :text)
}

// Returns a new member for each file, which it has uploaded.
pub fn buyers_of(operator: TestClient, round: Str, files: [List<Text>]) -> List<TestClient> {
  List.filled_by(files.size, index => {
    member = new_member(operator, "buyer{index}")
    expect upload(member, round, files[index]).status() == 200
    member
  })
}

// A row for an order of 1,000 pieces, at a price in dollars.
pub fn row(part: Str, price: Str) -> Text { "PO1,2026-05-01,{part},1000,piece,{price},USD," }

pub fn one_reel(part: Str) -> Text { "PO1,2026-05-01,{part},1,reel,5000,USD," }

pub fn await_benchmarks(client: TestClient, round: Str) {
  expect becomes_true(15m, () => client.get(round).text_at("status") == "published")
}

pub fn close_round(operator: TestClient, round: Str) {
  expect operator.post("{round}/close", "").status() == 202
  await_benchmarks(operator, round)
}

pub data Buyers { operator: TestClient, round: Text, ann: TestClient, rivals: List<TestClient> }

// Five members buy the same resistor and chip, and one of three thinly reported passives each.
pub fn five_buyers() -> Buyers {
  operator = log_in("operator")
  round = open_round(operator)
  buyers = ["ann", "bo", "cy", "hal", "ida"].map(name => new_member(operator, name))
  passives = ["R-22K", "R-47K", "C-100N"]
  for index, buyer in buyers {
    rows = [row("R-10K", "0.01"), row("MCU-32", "2"), row(passives[index % 3], "0.02")]
    expect upload(buyer, round, rows).status() == 200
  }

  Buyers { operator, round, ann: buyers[0], rivals: buyers[1..] }
}
