// The stored data, and the rules that every change to it follows.
import error
import unicode
import server/private_rows { Private }
import server/saved_state { Tx }
import server/store
import ./benchmark { Benchmark }
import ./contribution { Contribution }
import ./orders { Order }
import ./parts { Part, Reference, Spelling }
import ./terms { Terms }

pub const operator_role = 1

pub type CompanyName = Text where not it.is_blank() and it.size <= 200, "must be 1 to 200 bytes"
pub data Company { name: CompanyName }
pub data CompanyIndexes { name: store.Index<Text> }

pub CompanyIndexes is store.Indexes<Text, Company> {
  fn add_keys(edit self, _id: Text, company: Company) {
    @name.add_unique(unicode.name_key(company.name))
  }
}

pub data Invitation {
  company: CompanyName,
  code_hash: [u8; 32],
  expires_at: Moment,
  operator_id: Text = "",  // It works only while this is the State's.
}

pub data InvitationIndexes { code_hash: store.Index<[u8; 32]> }

pub InvitationIndexes is store.Indexes<Text, Invitation> {
  fn add_keys(edit self, _name_key: Text, invitation: Invitation) {
    @code_hash.add_unique(invitation.code_hash)
  }
}

pub type Status = open | closing | published
pub data Round { terms: Terms, status: Status }
pub data RoundIndexes { deadline: store.Due }

pub RoundIndexes is store.Indexes<Text, Round> {
  fn add_keys(edit self, _id: Text, round: Round) {
    if round.status == :open { @deadline.add(round.terms.closes_at) }
  }
}

pub data Publication { benchmarks: List<Benchmark> }

pub type State {
  // The operator that was added last, even if it has left. It's "" in data from before this field.
  pub operator_id: Text = "",
  // By the id of the company's account.
  pub companies: store.Table<Text, Company, store.InMemory, CompanyIndexes> = store.Table(),
  // By the `unicode.name_key` of the company's name.
  pub invitations: store.Table<Text, Invitation, store.InMemory, InvitationIndexes> = store.Table(),
  pub rounds: store.Table<Text, Round, store.InMemory, RoundIndexes> = store.Table(),
  // By round and `Spelling.key`. A part has a row for its number's key, and one for each alias's.
  pub parts: store.Table<(Text, Text), Part> = store.Table(),
  // What those keys leave out of aliases, by round, `Spelling.key` and `Spelling.letters`. A number
  // needs no row here, since its Part has it whole.
  pub alias_endings: store.Table<(Text, Text, Text), ()> = store.Table(),
  // By round and part number.
  pub references: store.Table<(Text, Text), Reference> = store.Table(),
  // By company and round.
  pub contributions: store.Table<(Text, Text), Private<Contribution>> = store.Table(),
  // By round. It's private, so that main.stet can say who may call `publication` and `publish`.
  publications: store.Table<Text, Publication> = store.Table(),
}

pub State is store.Tables { alias_endings as "aliases" }

pub const database = saved_state.Database<State>.new()

pub fn State.round(self, id: Str) -> Round { error.found(@rounds.get(id)) }

// The step that closes a round can run late, so this checks the deadline too.
pub fn State.open_round(self, id: Str, now: Moment) -> Round {
  round = @round(id)
  if round.status != :open or now >= round.terms.closes_at {
    fail error.conflict("the round has closed", code: "closed")
  }

  round
}

fn State.is_open(self, round_id: Str, now: Moment) -> Bool {
  @rounds.get(round_id) is some(round) and round.status == :open and now < round.terms.closes_at
}

// It's inline so that the proofs in privacy.stet see which tables it reads.
pub inline fn State.find_part(self, round_id: Str, spelling: Str) -> Part? {
  parts.find(
    spelling,
    key => @parts.get((round_id, key)),
    start => {
      rows = @alias_endings.all().under(round_id).from((round_id, start.key, start.letters))
      rows.limit(1).keys().first().map(((_, key, letters)) => Spelling { key, letters })
    },
  )
}

// By part number.
pub fn State.references_in(self, round_id: Str) -> Map<Text, Reference> {
  Map.of(@references.all().under(round_id).to_list(), (((_, part), reference)) => (part, reference))
}

// All of a round's benchmarks, including those that a caller may not see.
pub fn State.publication(self, round_id: Str) -> Publication? {
  claim identical(result, @publications.row(round_id))

  @publications.get(round_id)
}

pub fn State.publish(edit self, round_id: Str, benchmarks: List<Benchmark>) {
  claim if succeeds {
    @publication(round_id) is some(saved) and identical(saved.benchmarks, benchmarks)
  }

  var round = @round(round_id)
  if round.status != :closing { panic("only a round that's closing has a job") }
  round.status = :published
  @rounds.put(round_id, round)
  @publications.insert(round_id, Publication { benchmarks })
}

// The orders that this company has saved for this round.
pub spec fn State.uploaded(self, company: Str, round_id: Str) -> [Order] {
  stored = @contributions.row((company, round_id)) else return []
  stored.read(private_rows.read_as(company))?.orders else []
}

// Deletes a removed member's rows. The library calls it as that member.
pub fn State.remove_member(edit self, edit tx: Tx, _member_id: Str) {
  // A new table won't compile until it's listed here.
  State {
    operator_id: _,
    companies: _,
    invitations: _,
    rounds: _,
    parts: _,
    alias_endings: _,
    references: _,
    contributions: _,
    publications: _,
  } = self

  @companies.remove(tx.user_id)
  _ = @contributions.remove_range(:under(tx.user_id))
}

pub State is saved_state.Stored {
  keeps_members = true
  keeps_jobs = true

  // This runs after every change, whichever route or job made it. If a rule is broken, nothing is
  // saved.
  fn rules(before: State, after: State, edit tx: Tx) {
    State {
      operator_id: _,
      companies,
      invitations: _,
      rounds,
      parts: catalog,
      alias_endings,
      references,
      contributions,
      publications,
    } = after

    terms_stay = rounds.all_changes(before.rounds, (_, old_round, new_round) => {
      old_round is none or new_round?.terms == old_round?.terms
    })

    kept_terms_stay = tx.keeps_rule("a round's terms never change", terms_stay)
    proved require kept_terms_stay

    moves_forward = rounds.all_changes(before.rounds, (_, old_round, new_round) => {
      match (old_round?.status, new_round?.status) {
        (none, some(:open)) | (some(:open), some(:closing)) | (some(:closing), some(:published)) =>
          true
        (old_status, new_status) => old_status == new_status
      }
    })

    kept_moves_forward = tx.keeps_rule("a round never opens again", moves_forward)
    proved require kept_moves_forward

    // Comparing two versions of a benchmark would give away the purchases that differ.
    published_once = publications.all_changes(before.publications, (id, earlier, _) => {
      earlier is none and before.rounds.get(id)?.status == :closing
    })

    kept_published_once = tx.keeps_rule("benchmarks are published once, at closing", published_once)
    proved require kept_published_once

    parts_stay = catalog.all_old_rows(before.parts, _ => false)
      and alias_endings.all_old_rows(before.alias_endings, _ => false)
    kept_parts_stay = tx.keeps_rule("a part number never changes its meaning", parts_stay)
    proved require kept_parts_stay

    // A report is worked out from them each time that it's asked for.
    references_stay =
      references.all_changes(before.references, ((id, _), _, _) => before.is_open(id, tx.now))
    kept_references_stay =
      tx.keeps_rule("references change only while the round is open", references_stay)
    proved require kept_references_stay

    only_own = contributions.all_changes(before.contributions, ((company, _), _, saved) => {
      company == tx.user_id and (saved is none or saved?.owner == company)
    })

    kept_only_own = tx.keeps_rule("a member can change only its own purchases", only_own)
    proved require kept_only_own

    // A member that leaves takes its purchases with it, even from a round that has closed.
    in_time = contributions.all_changes(before.contributions, ((company, id), _, saved) => {
      is_open = before.is_open(id, tx.now)
      if saved is none {
        is_open or not companies.has(company)
      } else {
        is_open and before.companies.has(company)
      }
    })

    kept_in_time =
      tx.keeps_rule("a company's purchases change only while the round is open", in_time)
    proved require kept_in_time

    // Comparing two rounds that share most of their purchases would give away the rest.
    once_a_year = contributions.all_changes(before.contributions, ((company, id), _, saved) => {
      saved is none or contributions.keys_in(:under(company)).all(((_, other)) => {
        other == id or rounds.get(other)?.terms.year != rounds.get(id)?.terms.year
      })
    })

    kept_once_a_year = tx.keeps_rule("purchases go to only one round for a year", once_a_year)
    proved require kept_once_a_year
  }
}
