// The steps that scenes take as the operator and as members.
import server/scenarios { TestClient, anonymous, as_user }
import ./samples

pub fn log_in(name: Str) -> TestClient {
  as_user(name)
    .with_login(anonymous().post("/login", "name={name}&password={name}+password", :form))
}

// Returns the new round's path.
pub fn open_round(operator: TestClient) -> Text {
  "/rounds/{operator.post("/rounds", samples.terms_json).text_at("id")}"
}
