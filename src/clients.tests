// The steps that scenes take as the operator and as members.
import json
import server/scenarios { Reply, TestClient, anonymous, as_user }
import ./samples

pub fn log_in(name: Str) -> TestClient {
  as_user(name)
    .with_login(anonymous().post("/login", "name={name}&password={name}+password", :form))
}

// Returns the invitation's code.
pub fn invite(operator: TestClient, company: Str) -> Text {
  operator.post("/invitations", json.object().put("company", company).finish()).text_at("code")
}

pub fn join(name: Str, code: Str) -> Reply {
  login = json.object().put("name", name).put("password", "{name} password")
  anonymous().post("/join", login.put("invitation", code).finish())
}

pub fn new_member(operator: TestClient, name: Str) -> TestClient {
  as_user(name).with_login(join(name, invite(operator, "{name} Ltd")))
}

// Returns the new round's path.
pub fn open_round(operator: TestClient) -> Text {
  round = "/rounds/{operator.post("/rounds", samples.terms_json).text_at("id")}"
  expect operator.post("{round}/parts", samples.catalog_json).status() == 204
  round
}
