// Tells a retry of an added file from a new one. The library's idempotency keys can't do that,
// since they outlast a file that's replaced or withdrawn.
import error
import sha256
import server/http { Request }
import ./orders { Money }
import ./purchase_file { PurchaseFile }
import ./receipt { Receipt }

// An `Idempotency-Key`, and the file that it came with.
pub data FileKey { key_hash: [u8; 32], file_hash: [u8; 32] }

// Returns none if the request has no key.
pub fn key_of(request: Request, file: [u8]) -> FileKey? {
  sent = request.header("idempotency-key") catch error.Error { status: 400, .. } { fail odd_key() }
  key = try sent
  if key.is_empty() { fail odd_key() }
  FileKey { key_hash: sha256.sha256(key), file_hash: sha256.sha256(file) }
}

fn odd_key() -> error.Error {
  refusal = error.bad_request("must be sent once, and can't be empty", code: "odd_key")
  error.with_field(refusal, "idempotency-key")
}

// A file that was added under a key, and enough to give its receipt again. It has the numbers of
// the matched lines and not of the others, since only those are limited in all.
pub data KeyedFile {
  key: FileKey,
  added_at: Moment,
  matched_lines: List<Int>,
  orders: Int,
  spend: Money,
}

// For a day, a file's key can't be used for anything else.
pub fn KeyedFile.check_not_reused(self, key: FileKey, now: Moment) {
  if @key.key_hash == key.key_hash and now < @added_at + 24h {
    fail error.new_with_cause(
      409,
      "this key was already used for a different request",
      :key_conflict,
      "key_reused",
    )
  }
}

// `again` is the same file. More of its lines may match by now, but those weren't added.
pub fn KeyedFile.first_receipt(self, again: PurchaseFile) -> Receipt {
  added = Set.of(@matched_lines)
  every_line = (again.matched_lines + again.unmatched_lines).sorted()
  Receipt {
    matched_count: added.size,
    orders: @orders,
    spend: @spend,
    unmatched_lines: every_line.filter(it => not added.has(it)),
  }
}
