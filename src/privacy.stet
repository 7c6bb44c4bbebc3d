// Proves that a reply about purchases or benchmarks depends only on what its caller may know. That
// goes for a refusal too. Nothing calls this code.
import server/http { SignedIn }
import ./access
import ./purchase_file { PurchaseFile }
import ./purchases
import ./results
import ./state { State }

// The two states agree on all that this caller may know of the round. They may differ in anyone
// else's purchases, in who has uploaded, and in the benchmarks of other families.
spec fn look_alike(one: State, other: State, caller: Str, id: Str) -> Bool {
  is_company = one.companies.has(caller)
  is_company == other.companies.has(caller)
    and identical(one.rounds.row(id), other.rounds.row(id))
    and identical(one.parts, other.parts)
    and identical(one.alias_endings, other.alias_endings)
    and identical(one.references, other.references)
    and identical(one.contributions.row((caller, id)), other.contributions.row((caller, id)))
    and match (one.publication(id), other.publication(id)) {
      (none, none) => true
      (some(first), some(second)) => not is_company
        or identical(
          access.opened_by(one.uploaded(caller, id), first.benchmarks),
          access.opened_by(one.uploaded(caller, id), second.benchmarks),
        )
      else => false
    }
}

type Outcome<T, E> = replied(T) | refused(E)

fn outcome<T, E>(reply: fn() -> T fails E) -> Outcome<T, E> {
  :replied(reply() catch refusal { return :refused(refusal) })
}

pub fn orders_keep_secrets(
  one: State,
  other: State,
  caller: SignedIn<Text>,
  id: Str,
) -> ProofOnly<Bool> fails nothing {
  claim result

  first = outcome(() => purchases.orders_reply(one, caller, id))
  second = outcome(() => purchases.orders_reply(other, caller, id))
  proof_only(not look_alike(one, other, caller.id, id) or identical(first, second))
}

pub fn benchmarks_keep_secrets(
  one: State,
  other: State,
  caller: SignedIn<Text>,
  id: Str,
) -> ProofOnly<Bool> fails nothing {
  claim result

  first = outcome(() => results.benchmarks_reply(one, caller, id))
  second = outcome(() => results.benchmarks_reply(other, caller, id))
  proof_only(not look_alike(one, other, caller.id, id) or identical(first, second))
}

pub fn report_keeps_secrets(
  one: State,
  other: State,
  caller: SignedIn<Text>,
  id: Str,
) -> ProofOnly<Bool> fails nothing {
  claim result

  first = outcome(() => results.report_reply(one, caller, id))
  second = outcome(() => results.report_reply(other, caller, id))
  proof_only(not look_alike(one, other, caller.id, id) or identical(first, second))
}

pub fn upload_keeps_secrets(
  one: State,
  other: State,
  caller: SignedIn<Text>,
  id: Str,
  now: Moment,
  sent: [u8],
) -> ProofOnly<Bool> fails nothing {
  claim result

  first = outcome(() => purchases.prepare_upload(one, caller, id, now, sent))
  second = outcome(() => purchases.prepare_upload(other, caller, id, now, sent))

  // A caller also knows the other rounds, and which of those have its own purchases.
  same_own_keys =
    one.contributions.keys_in(:under(caller.id)) == other.contributions.keys_in(:under(caller.id))
  spec is_alike =
    look_alike(one, other, caller.id, id) and identical(one.rounds, other.rounds) and same_own_keys
  proof_only(not is_alike or identical(first, second))
}

pub fn adding_keeps_secrets(
  one: State,
  other: State,
  caller: SignedIn<Text>,
  id: Str,
  file: PurchaseFile,
) -> ProofOnly<Bool> fails nothing {
  claim result

  first = outcome(() => purchases.prepare_addition(one, caller, id, file))
  second = outcome(() => purchases.prepare_addition(other, caller, id, file))
  proof_only(not look_alike(one, other, caller.id, id) or identical(first, second))
}
