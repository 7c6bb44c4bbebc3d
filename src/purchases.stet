// The routes for a member's own purchases.
import error
import json { Json }
import time { Date }
import server/http { Request, Response, SignedIn }
import server/private_rows { Private }
import server/saved_state { Tx }
import server/verbs { Verbs }
import ./access
import ./contribution { Contribution, has_lines_in_step, is_sum }
import ./orders { Money, bought_in }
import ./purchase_file { PurchaseFile }
import ./receipt { Receipt }
import ./retries { FileKey, ignoring_key }
import ./state { State, database }
import ./terms { Terms }

pub fn add_routes(edit router: http.Router<Text>) {
  router.write("DELETE /rounds/:id/purchases", withdraw)
  router.with(http.Options { cpu: 2s }, group => group.read("GET /rounds/:id/purchases", show))
  router.with(http.Options { max_body: 16 << 20, cpu: 2s }, group => {
    group.write("PUT /rounds/:id/purchases", upload)
    group.write("POST /rounds/:id/purchases", add_file)
  })
}

// A file replaces the member's earlier ones, so sending it twice doesn't count it twice.
fn upload(caller: SignedIn<Text>, request: Request, id: Str, body: http.Body) -> Response {
  now = Clock.now()

  // This is done before the change, so that other writers needn't wait for it. That's safe because
  // terms and listed parts never change.
  (contribution, receipt) =
    database.read(request, state => prepare_upload(state, caller, id, now, body.bytes))
  database.write(request, ignoring_key(caller), (state, tx) => {
    save(edit state, tx, id, contribution)
    http.json_of(200, receipt)
  })
}

fn add_file(caller: SignedIn<Text>, request: Request, id: Str, body: http.Body) -> Response {
  now = Clock.now()
  (file, earlier) = database.read(request, state => {
    (read_file(state, caller, id, now, body.bytes), access.own_purchases(state, caller, id))
  })

  key = retries.key_of(request, body.bytes)

  // This merges inside the change, or of two files that are sent at once, one could be lost.
  retries.write(request, caller, earlier, file, (state, tx) => {
    save_unless_retry(edit state, tx, caller, id, file, key)
  })
}

// A retry of a file that still counts gets its first receipt, and adds nothing.
fn save_unless_retry(
  edit state: State,
  tx: Tx,
  caller: SignedIn<Text>,
  id: Str,
  file: PurchaseFile,
  key: FileKey?,
) -> Response {
  require tx.user_id == caller.id
  claim if fails { identical(state, old state) }

  match retries.first_receipt(state, caller, id, file, key, tx.now) {
    some(first) => http.json_of(200, first).as_repeat()
    none => http.json_of(200, save_addition(edit state, tx, caller, id, file, key))
  }
}

fn save_addition(
  edit state: State,
  tx: Tx,
  caller: SignedIn<Text>,
  id: Str,
  file: PurchaseFile,
  key: FileKey?,
) -> Receipt {
  require tx.user_id == caller.id
  claim if fails { identical(state, old state) }
  claim if succeeds and is_in_step(old state, caller.id, id) {
    is_sum(
      state.uploaded(caller.id, id),
      (old state).uploaded(caller.id, id),
      bought_in(file.lines),
    )
  }

  var (contribution, receipt) = prepare_addition(state, caller, id, file)
  retries.remember(edit contribution, file, key, receipt, tx.now)
  save(edit state, tx, id, contribution)
  receipt
}

// `save` keeps this true.
spec fn is_in_step(state: State, company: Str, id: Str) -> Bool {
  own = state.contributions.row((company, id))?.read(private_rows.read_as(company)) else return true
  has_lines_in_step(own)
}

fn save(edit state: State, tx: Tx, id: Str, take contribution: Contribution) {
  proved require has_lines_in_step(contribution)
  claim if succeeds { state.uploaded(tx.user_id, id) == old contribution.orders }
  claim if fails { identical(state, old state) }

  // While the file was being read, the round may have closed, or another upload taken its year.
  _ = terms_for_upload(state, tx.user_id, id, tx.now)
  state.contributions.put((tx.user_id, id), Private(tx.user_id, contribution))
}

// Fails unless this company may upload to this round now.
fn terms_for_upload(state: State, company: Str, id: Str, now: Moment) -> Terms {
  access.check_company(state, company)
  terms = state.open_round(id, now).terms
  own_rounds = state.contributions.keys_in(:under(company)).map(((_, round_id)) => round_id)
  taken = own_rounds.first_where(it => it != id and state.rounds.get(it)?.terms.year == terms.year)
  if taken is some(other) {
    // The service made this id, so it's safe in a reply and in the log.
    reason = error.any_text("your purchases for that year are in round {other}")
    fail error.conflict(reason, code: "year_taken")
  }

  terms
}

// Returns the purchases that this file replaces the caller's with, and its receipt. It saves
// nothing.
pub fn prepare_upload(
  state: State,
  caller: SignedIn<Text>,
  id: Str,
  now: Moment,
  sent: [u8],
) -> (Contribution, Receipt) {
  file = read_file(state, caller, id, now, sent)
  uploaded = Contribution().merged_with(file)
  receipt = Receipt(file, uploaded.orders)
  (uploaded, receipt)
}

pub fn read_file(
  state: State,
  caller: SignedIn<Text>,
  id: Str,
  now: Moment,
  sent: [u8],
) -> PurchaseFile {
  terms = terms_for_upload(state, caller.id, id, now)
  file = purchase_file.parse(sent, terms, spelling => state.find_part(id, spelling))
  error.check(not file.lines.is_empty(), "no line has a part that's in the round's catalog")
  file
}

// Returns the caller's purchases with this file added, and its receipt. It saves nothing.
pub fn prepare_addition(
  state: State,
  caller: SignedIn<Text>,
  id: Str,
  file: PurchaseFile,
) -> (Contribution, Receipt) {
  merged = access.own_purchases(state, caller, id).merged_with(file)
  receipt = Receipt(file, merged.orders)
  (merged, receipt)
}

pub data OrderReply { part: Text, date: Date, pieces: Int, spend: Money }
pub data OrdersReply is Json { orders: List<OrderReply> }

fn show(caller: SignedIn<Text>, request: Request, id: Str) -> OrdersReply {
  claim if succeeds {
    any orders_reply(_, viewer, round_id) returned reply {
      viewer.id == caller.id and round_id == id and identical(reply, result)
    }
  }

  database.read(request, state => orders_reply(state, caller, id))
}

pub fn orders_reply(state: State, caller: SignedIn<Text>, id: Str) -> OrdersReply {
  own = error.found(access.viewer_for(state, caller).contribution(state, id))
  OrdersReply {
    orders: own.orders.map(order => OrderReply {
      part: order.part,
      date: order.date,
      pieces: order.pieces,
      spend: orders.to_money(order.cost),
    }),
  }
}

fn withdraw(caller: SignedIn<Text>, request: Request, id: Str) -> Response {
  database.write(request, ignoring_key(caller), (state, tx) => {
    _ = state.open_round(id, tx.now)
    if not state.contributions.has((tx.user_id, id)) { fail error.not_found() }
    state.contributions.remove((tx.user_id, id))
    http.empty(204)
  })
}
