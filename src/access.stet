// Who may see what. Handlers look inside private rows only through these functions.
import error
import server/http
import server/private_rows { Reader }
import ./state { Contribution, State }

// A signed-in company. The field is private, so that a handler can't read a row by itself.
pub check Viewer { reader: Reader }

// The operator has an account, but isn't a company.
pub fn check_company(state: State, id: Str) {
  if not state.companies.has(id) {
    fail error.forbidden("only a member company can do that", code: "not_a_company")
  }
}

pub fn viewer_for(state: State, caller: http.SignedIn<Text>) -> Viewer {
  claim if succeeds { result.reader.owner == caller.id }

  check_company(state, caller.id)
  Viewer { reader: private_rows.read_as(caller.id) }
}

// Returns none if the viewer has uploaded nothing to this round.
pub fn Viewer.contribution(self, state: State, round_id: Str) -> Contribution? {
  stored = try state.contributions.get((@reader.owner, round_id))
  stored.read(@reader)
}
