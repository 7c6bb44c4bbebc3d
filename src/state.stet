// The stored data, and the rules that every change to it follows.
import server/saved_state { Tx }
import server/store
import ./terms { Terms }

pub const operator_role = 1

pub type Status = open | closing | published
pub data Round { terms: Terms, status: Status }

pub type State { pub rounds: store.Table<Text, Round> = store.Table() }
pub State is store.Tables

pub const database = saved_state.Database<State>.new()

pub State is saved_state.Stored {
  keeps_members = true

  // This runs after every change, whichever route or job made it. If a rule is broken, nothing is
  // saved.
  fn rules(before: State, after: State, edit tx: Tx) {
    State { rounds } = after

    terms_stay = rounds.all_changes(before.rounds, (_, old_round, new_round) => {
      old_round is none or new_round?.terms == old_round?.terms
    })

    tx.guard_rule("a round's terms never change", terms_stay)
  }
}
