// Opening a round, and reading its terms.
import error
import json { Json }
import time
import server/http { Created, Reply, Request, Response, SignedIn, Staff }
import server/verbs { Verbs }
import ./state { database, Round, Status }
import ./terms { Terms }

pub fn add_routes(edit router: http.Router<Text>) {
  router.write("POST /rounds", open)
  router.read("GET /rounds", list)
  router.read("GET /rounds/:id", show)
}

data RoundReply is Json { id: Text, status: Status, terms: Terms }
data RoundsReply is Json { rounds: List<RoundReply> }

fn reply_for(id: Str, round: Round) -> RoundReply {
  RoundReply { id, status: round.status, terms: round.terms }
}

fn open(caller: Staff<Text>, request: Request, terms: Terms) -> Response {
  database.write(request, caller, (state, tx) => {
    error.check(terms.closes_at > tx.now, "closes_at must be in the future")
    error.check(terms.year < time.date(tx.now).year, "year must be one that has ended")
    id = tx.new_id()
    round = Round { terms, status: :open }
    state.rounds.insert(id, round)
    Created(reply_for(id, round)).respond()
  })
}

fn list(_: SignedIn<Text>, request: Request) -> RoundsReply {
  database.read(request, state => {
    newest_first = state.rounds.all().reversed().to_list()
    RoundsReply { rounds: newest_first.map(((id, round)) => reply_for(id, round)) }
  })
}

fn show(_: SignedIn<Text>, request: Request, id: Str) -> RoundReply {
  database.read(request, state => reply_for(id, state.round(id)))
}
