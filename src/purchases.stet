// The routes for a member's own purchases.
import error
import json { Json }
import time { Date }
import server/http { Request, Response, SignedIn }
import server/private_rows { Private }
import server/rules
import server/saved_state { Tx }
import server/verbs { Verbs }
import ./access
import ./contribution { Contribution, has_lines_in_step, is_sum }
import ./orders { Money, bought_in }
import ./purchase_file { PurchaseFile }
import ./receipt { Receipt }
import ./retries { FileKey, KeyedFile }
import ./state { State, database }
import ./terms { Terms }

pub fn add_routes(edit router: http.Router<Text>) {
  router.write("DELETE /rounds/:id/purchases", withdraw)
  router.with(http.Options { cpu: 2s }, group => group.read("GET /rounds/:id/purchases", show))
  router.with(http.Options { max_body: 16 << 20, cpu: 2s }, group => {
    group.write("PUT /rounds/:id/purchases", upload)
    group.write("POST /rounds/:id/purchases", add_file)
  })
}

// A file replaces the member's earlier ones, so sending it twice doesn't count it twice.
fn upload(caller: SignedIn<Text>, request: Request, id: Str, body: http.Body) -> Response {
  now = Clock.now()

  // This is done before the change, so that other writers needn't wait for it. That's safe because
  // terms and listed parts never change.
  (contribution, receipt) =
    database.read(request, state => read_upload(state, caller, id, now, body.bytes))
  database.write(request, ignoring_key(caller), (state, tx) => {
    save(edit state, tx, id, contribution)
    http.json_of(200, receipt)
  })
}

fn add_file(caller: SignedIn<Text>, request: Request, id: Str, body: http.Body) -> Response {
  now = Clock.now()
  (file, earlier) = database.read(request, state => {
    (read_file(state, caller, id, now, body.bytes), own_purchases(state, caller, id))
  })

  key = retries.key_of(request, body.bytes)
  author = if earlier.uses_library_keys { rules.caller(caller) } else { ignoring_key(caller) }

  // This merges inside the change, or of two files that are sent at once, one could be lost.
  response =
    database.write(request, author, (state, tx) => add_once(edit state, tx, caller, id, file, key))

  // The library takes a file for a repeat even if it has since been thrown out.
  if earlier.uses_library_keys
      and response.is_repeat
      and not has_lines_of(earlier, file, response) {
    return database.change(caller, (state, tx) => add_once(edit state, tx, caller, id, file, key))
  }

  response
}

fn ignoring_key(caller: SignedIn<Text>) -> rules.Actor<Text> {
  rules.caller(caller).ignore_idempotency_key()
}

// Whether it still has as many of the file's lines as the first reply matched. More may match by
// now.
fn has_lines_of(contribution: Contribution, file: PurchaseFile, first_reply: Response) -> Bool {
  body = first_reply.bytes()?.utf8() else panic("it's JSON")
  first = json.try_decode<Receipt>(body) else panic("it's a receipt")
  saved = Set.of(contribution.lines.value)
  file.lines.count(line => saved.has(line)) >= first.matched_count
}

// A retry of a file that still counts gets its first receipt, and adds nothing.
fn add_once(
  edit state: State,
  tx: Tx,
  caller: SignedIn<Text>,
  id: Str,
  file: PurchaseFile,
  key: FileKey?,
) -> Response {
  require tx.user_id == caller.id
  claim if fails { identical(state, old state) }

  if key is some(sent) {
    if own_purchases(state, caller, id).keyed_files.first_where(it => it.key == sent)
        is some(first) {
      return http.json_of(200, first.first_receipt(file)).as_repeat()
    }

    for (_, round_id) in state.contributions.keys_in(:under(caller.id)) {
      for other in own_purchases(state, caller, round_id).keyed_files.value {
        other.check_not_reused(sent, tx.now)
      }
    }
  }

  http.json_of(200, save_added(edit state, tx, caller, id, file, key))
}

fn save_added(
  edit state: State,
  tx: Tx,
  caller: SignedIn<Text>,
  id: Str,
  file: PurchaseFile,
  key: FileKey?,
) -> Receipt {
  require tx.user_id == caller.id
  claim if fails { identical(state, old state) }
  claim if succeeds and is_in_step(old state, caller.id, id) {
    is_sum(
      state.uploaded(caller.id, id),
      (old state).uploaded(caller.id, id),
      bought_in(file.lines),
    )
  }

  var (contribution, receipt) = added_to_own(state, caller, id, file)
  if key is some(sent) {
    contribution.keyed_files.edit_value(files => files.push(KeyedFile {
      key: sent,
      added_at: tx.now,
      matched_lines: file.matched_lines,
      orders: receipt.orders,
      spend: receipt.spend,
    }))
  }

  save(edit state, tx, id, contribution)
  receipt
}

// `save` keeps this true.
spec fn is_in_step(state: State, company: Str, id: Str) -> Bool {
  own = state.contributions.row((company, id))?.read(private_rows.read_as(company)) else return true
  has_lines_in_step(own)
}

fn save(edit state: State, tx: Tx, id: Str, take contribution: Contribution) {
  proved require has_lines_in_step(contribution)
  claim if succeeds { state.uploaded(tx.user_id, id) == old contribution.orders }
  claim if fails { identical(state, old state) }

  // While the file was being read, the round may have closed, or another upload taken its year.
  _ = terms_for_upload(state, tx.user_id, id, tx.now)
  state.contributions.put((tx.user_id, id), Private(tx.user_id, contribution))
}

// Fails unless this company may upload to this round now.
fn terms_for_upload(state: State, company: Str, id: Str, now: Moment) -> Terms {
  access.check_company(state, company)
  terms = state.open_round(id, now).terms
  own_rounds = state.contributions.keys_in(:under(company)).map(((_, round_id)) => round_id)
  taken = own_rounds.first_where(it => it != id and state.rounds.get(it)?.terms.year == terms.year)
  if taken is some(other) {
    // The service made this id, so it's safe in a reply and in the log.
    reason = error.any_text("your purchases for that year are in round {other}")
    fail error.conflict(reason, code: "year_taken")
  }

  terms
}

// Returns what to save, and what to tell the member.
pub fn read_upload(
  state: State,
  caller: SignedIn<Text>,
  id: Str,
  now: Moment,
  sent: [u8],
) -> (Contribution, Receipt) {
  file = read_file(state, caller, id, now, sent)
  uploaded = Contribution().merged_with(file)
  receipt = Receipt(file, uploaded.orders)
  (uploaded, receipt)
}

pub fn read_file(
  state: State,
  caller: SignedIn<Text>,
  id: Str,
  now: Moment,
  sent: [u8],
) -> PurchaseFile {
  terms = terms_for_upload(state, caller.id, id, now)
  file = purchase_file.parse(sent, terms, spelling => state.find_part(id, spelling))
  error.check(not file.lines.is_empty(), "no line has a part that's in the round's catalog")
  file
}

// Returns what to save, and what to tell the member.
pub fn added_to_own(
  state: State,
  caller: SignedIn<Text>,
  id: Str,
  file: PurchaseFile,
) -> (Contribution, Receipt) {
  merged = own_purchases(state, caller, id).merged_with(file)
  receipt = Receipt(file, merged.orders)
  (merged, receipt)
}

fn own_purchases(state: State, caller: SignedIn<Text>, id: Str) -> Contribution {
  access.viewer_for(state, caller).contribution(state, id) else Contribution()
}

pub data OrderReply { part: Text, date: Date, pieces: Int, spend: Money }
pub data OrdersReply is Json { orders: List<OrderReply> }

fn show(caller: SignedIn<Text>, request: Request, id: Str) -> OrdersReply {
  claim if succeeds {
    any orders_reply(_, viewer, round_id) returned reply {
      viewer.id == caller.id and round_id == id and identical(reply, result)
    }
  }

  database.read(request, state => orders_reply(state, caller, id))
}

pub fn orders_reply(state: State, caller: SignedIn<Text>, id: Str) -> OrdersReply {
  own = error.found(access.viewer_for(state, caller).contribution(state, id))
  OrdersReply {
    orders: own.orders.map(order => OrderReply {
      part: order.part,
      date: order.date,
      pieces: order.pieces,
      spend: orders.to_money(order.cost),
    }),
  }
}

fn withdraw(caller: SignedIn<Text>, request: Request, id: Str) -> Response {
  database.write(request, ignoring_key(caller), (state, tx) => {
    _ = state.open_round(id, tx.now)
    if not state.contributions.has((tx.user_id, id)) { fail error.not_found() }
    state.contributions.remove((tx.user_id, id))
    http.empty(204)
  })
}
