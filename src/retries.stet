// Tells a retry of an added file from a new one. The library's idempotency keys can't do that,
// since they outlast a file that's replaced or withdrawn.
import error
import json
import sha256
import server/http { Request, Response, SignedIn }
import server/rules
import server/saved_state
import ./access
import ./contribution { Contribution }
import ./orders { Money }
import ./purchase_file { PurchaseFile }
import ./receipt { Receipt }
import ./state { State, database }

// An `Idempotency-Key`, and the file that it came with.
pub data FileKey { key_hash: [u8; 32], file_hash: [u8; 32] }

// Returns none if the request has no key.
pub fn key_of(request: Request, file: [u8]) -> FileKey? {
  sent = request.header("idempotency-key") catch error.Error { status: 400, .. } { fail odd_key() }
  key = try sent
  if key.is_empty() { fail odd_key() }
  FileKey { key_hash: sha256.sha256(key), file_hash: sha256.sha256(file) }
}

fn odd_key() -> error.Error {
  refusal = error.bad_request("must be sent once, and can't be empty", code: "odd_key")
  error.with_field(refusal, "idempotency-key")
}

// A file that was added under a key, and enough to give its receipt again. It has the numbers of
// the matched lines and not of the others, since only those are limited in all.
pub data KeyedFile {
  key: FileKey,
  added_at: Moment,
  matched_lines: List<Int>,
  orders: Int,
  spend: Money,
}

// Records a file that has just been added, if it has a key, so that `first_receipt` knows it again.
pub fn remember(
  edit own: Contribution,
  file: PurchaseFile,
  key: FileKey?,
  receipt: Receipt,
  now: Moment,
) {
  added = KeyedFile {
    key: key else return,
    added_at: now,
    matched_lines: file.matched_lines,
    orders: receipt.orders,
    spend: receipt.spend,
  }

  own.keyed_files.edit_value(files => files.push(added))
}

// Returns the receipt that this file got under this key, or none if it isn't a retry of a file that
// still counts. Fails if another file holds the key, in any of the caller's rounds.
pub fn first_receipt(
  state: State,
  caller: SignedIn<Text>,
  round_id: Str,
  file: PurchaseFile,
  key: FileKey?,
  now: Moment,
) -> Receipt? {
  sent = try key
  own = access.own_purchases(state, caller, round_id)
  if own.keyed_files.first_where(it => it.key == sent) is some(first) { return first.receipt(file) }

  for (_, id) in state.contributions.keys_in(:under(caller.id)) {
    for other in access.own_purchases(state, caller, id).keyed_files.value {
      other.check_not_reused(sent, now)
    }
  }

  none
}

// For a day, a file's key can't be used for anything else.
fn KeyedFile.check_not_reused(self, key: FileKey, now: Moment) {
  if @key.key_hash == key.key_hash and now < @added_at + 24h {
    fail error.new_with_cause(
      409,
      "this key was already used for a different request",
      :key_conflict,
      "key_reused",
    )
  }
}

// `again` is the same file. More of its lines may match by now, but those weren't added.
fn KeyedFile.receipt(self, again: PurchaseFile) -> Receipt {
  added = Set.of(@matched_lines)
  every_line = (again.matched_lines + again.unmatched_lines).sorted()
  Receipt {
    matched_count: added.size,
    orders: @orders,
    spend: @spend,
    unmatched_lines: every_line.filter(it => not added.has(it)),
  }
}

// A write by this author runs each time, whatever the request's key.
pub fn ignoring_key(caller: SignedIn<Text>) -> rules.Actor<Text> {
  rules.caller(caller).ignore_idempotency_key()
}

// Makes the change that adds a file to the caller's `earlier` purchases. The library gets no say in
// what's a retry, unless it holds the keys of those purchases.
pub fn write(
  request: Request,
  caller: SignedIn<Text>,
  earlier: Contribution,
  file: PurchaseFile,
  add: saved_state.Edit<State, Response>,
) -> Response {
  if earlier.uses_library_keys {
    return write_with_library_key(request, caller, earlier, file, add)
  }

  database.write(request, ignoring_key(caller), add)
}

// ## Purchases that an earlier version saved

// The library takes a file for a repeat even if it has since been thrown out. Its keys can only be
// looked up by a write, so adding such a file takes a second change.
fn write_with_library_key(
  request: Request,
  caller: SignedIn<Text>,
  earlier: Contribution,
  file: PurchaseFile,
  add: saved_state.Edit<State, Response>,
) -> Response {
  reply = database.write(request, caller, add)
  was_thrown_out = reply.is_repeat and not still_counts(file, receipt_in(reply), earlier)
  if was_thrown_out { database.change(caller, add) } else { reply }
}

// The library's copy of the reply is that version's only record of what the file added.
fn receipt_in(reply: Response) -> Receipt {
  body = reply.bytes()?.utf8() else panic("it's JSON")
  json.try_decode<Receipt>(body) else panic("it's a receipt")
}

// Whether the member has as many of the file's lines as matched at first. More may match by now.
fn still_counts(file: PurchaseFile, first: Receipt, own: Contribution) -> Bool {
  saved = Set.of(own.lines.value)
  file.lines.count(line => saved.has(line)) >= first.matched_count
}
