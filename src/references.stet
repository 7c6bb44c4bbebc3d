// The route that sets parts' reference prices. Unlike a round's terms, they may change until it
// closes.
import error
import json { Json }
import server/http { Request, Response, Staff }
import server/verbs { Verbs }
import ./parts { Reference }
import ./state { database }

// Other writers wait while a request's entries are saved.
const max_entries = 10_000

pub fn add_routes(edit router: http.Router<Text>) {
  // There's room for every entry to have the longest spelling that can match.
  router.with(http.Options { max_body: 16 << 20, cpu: 2s }, group => {
    group.write("POST /rounds/:id/references", set)
  })
}

// `price` has to be sent, and is null to remove the reference.
data Entry { part: Text, price: Reference?? }

data NewReferences is Json { references: List<Entry> }
data Receipt is Json { matched: Int, unmatched: List<Text> }

fn set(caller: Staff<Text>, request: Request, id: Str, new: NewReferences) -> Response {
  if new.references.size > max_entries {
    fail error.new(413, "send at most {max_entries} references at a time")
  }

  database.write(request, caller, (state, tx) => {
    _ = state.open_round(id, tx.now)
    var prices = Map<Text, Reference?>(), unmatched = List<Text>()
    for index, entry in new.references {
      price = entry.price else fail error.bad_request("references[{index}] needs a price, or null")
      match state.find_part(id, entry.part) {
        none => unmatched.push(entry.part)
        some(part) => if prices.get_or_insert(part.number, price) != price {
          fail error.bad_request("references[{index}] gives its part a second price")
        }
      }
    }

    for number, price in prices {
      match price {
        some(reference) => state.references.put((id, number), reference)
        none => state.references.remove((id, number))
      }
    }

    http.json_of(200, Receipt { matched: new.references.size - unmatched.size, unmatched })
  })
}
