// A round's catalog, which says what each part number means. It can grow while the round is open,
// but a listed spelling never changes its meaning, so earlier uploads stay right.
import error
import json { Json }
import server/http { Request, Response, SignedIn, Staff }
import server/verbs { Verbs }
import ./parts { Family, Part, PartNumber, ReelSize, Spelling }
import ./state { State, database }

// Other writers wait while a request's spellings are saved.
const max_spellings_per_request = 10_000

// This keeps a round's benchmarks small enough to be saved in one change.
const max_spellings_per_round = 200_000

pub fn add_routes(edit router: http.Router<Text>) {
  router.read("GET /rounds/:id/parts", list)
  router.with(http.Options { max_body: 4 << 20, cpu: 2s }, group => {
    group.write("POST /rounds/:id/parts", add)
  })
}

data Listing {
  number: PartNumber,
  family: Family,
  reel_size: ReelSize?,
  aliases: List<PartNumber> = [],
}

data NewParts is Json { parts: List<Listing> }

fn add(caller: Staff<Text>, request: Request, id: Str, new: NewParts) -> Response {
  if new.parts.sum(listing => 1 + listing.aliases.size) > max_spellings_per_request {
    fail error.new(413, "send at most {max_spellings_per_request} numbers and aliases at a time")
  }

  database.write(request, caller, (state, tx) => {
    _ = state.open_round(id, tx.now)
    for index, listing in new.parts {
      add_listing(edit state, id, listing) catch Contradiction {} {
        fail error.conflict("parts[{index}] contradicts a listed part", code: "part_conflict")
      }
    }

    if state.parts.count_under(id) > max_spellings_per_round {
      fail error.conflict(
        "a catalog holds {max_spellings_per_round} numbers and aliases",
        code: "catalog_full",
      )
    }

    http.empty(204)
  })
}

data Contradiction {}

fn add_listing(edit state: State, id: Str, listing: Listing) {
  part = Part { number: listing.number, family: listing.family, reel_size: listing.reel_size }
  add_key(edit state, id, parts.spelling_key(part.number), part)
  for written in listing.aliases {
    alias = Spelling(written)
    add_key(edit state, id, alias.key, part)
    if alias.has_ending() and not state.alias_endings.has((id, alias.key, alias.letters)) {
      state.alias_endings.insert((id, alias.key, alias.letters), ())
    }
  }
}

// Fails if the key already means something else.
fn add_key(edit state: State, id: Str, key: Str, part: Part) {
  match state.parts.get((id, key)) {
    none => state.parts.insert((id, key), part)
    some(listed) => if listed != part { fail Contradiction {} }
  }
}

type PageSize = Int where 1 <= it <= 1000
data Wanted is http.Query { from: Text = "", limit: PageSize = 100 }

data EntryReply {
  spelling: Text,
  number: Text,
  family: Text,
  reel_size: Int?,
  reference_price: F64?,
}

data CatalogReply is Json { parts: List<EntryReply>, next: Text? }

fn list(_: SignedIn<Text>, request: Request, id: Str, wanted: Wanted) -> CatalogReply {
  database.read(request, state => {
    _ = state.round(id)
    page = state.parts.all().under(id).page(wanted.from, wanted.limit, ((_, spelling), part) => {
      EntryReply {
        spelling,
        number: part.number,
        family: part.family,
        reel_size: part.reel_size,
        reference_price: state.references.get((id, part.number)).map(it => parts.price_of(it)),
      }
    })

    CatalogReply { parts: page.items, next: page.next }
  })
}
