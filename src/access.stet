// Who may see and do what. Queries and mutations get their rows from these functions, and don't
// test the user themselves.
import calls
import server/backend { User }
import server/private_rows
import ../share/letters { Spelling }
import ../share/word { Word }
import ./roles { Role }
import ./state { Candidate, Round, State }
import ./written

// Each action has the lowest role that may take it, and what anyone else is told.
pub table Action  | least: Role  | refusal: Str {
  take_part       | :speaker     | "A facilitator has to let you in first."
  draft_alphabets | :committee   | "Candidate alphabets are only for the committee."
  run_rounds      | :facilitator | "Only a facilitator can do that."
}

fn may(user: User, action: Action) -> Bool { user.role >= action.least.rank() }

// The page asks this, so that it offers only what the server would allow.
pub fn allowed(user: User) -> List<Action> { Action.all.filter(action => may(user, action)) }

pub fn permit(user: User, action: Action) {
  if not may(user, action) { fail calls.forbidden(action.refusal) }
}

// ## Rounds

fn may_see(user: User, saved: Round) -> Bool {
  may(user, if saved.stage is :preparing { :run_rounds } else { :take_part })
}

// The same rule as NOTES.md gives it, for claims.
pub spec fn is_shown_to(user: User, saved: Round) -> Bool {
  user.role >= Role.facilitator.rank()
    or (user.role >= Role.speaker.rank() and saved.stage != :preparing)
}

// The rounds that the user may see and their ids, newest first.
pub fn rounds(db: State, user: User) -> List<(Text, Round)> {
  claim every (_, saved) in result { is_shown_to(user, saved) }
  claim every id: Text {
    if db.rounds.row(id) is some(saved) and is_shown_to(user, saved) {
      any (listed_id, _) in result { listed_id == id }
    }
  }

  db.rounds.all().reversed().to_list().filter(((_, saved)) => may_see(user, saved))
}

// Returns the round if the user may do `action` in it. Otherwise the page shows why they may not.
pub fn round(db: State, user: User, id: Str, action: Action) -> Round {
  claim if succeeds {
    identical(db.rounds.row(id), some(result)) and is_shown_to(user, result)
  }

  permit(user, action)
  if db.rounds.get(id) is some(saved) and may_see(user, saved) { return saved }
  fail calls.not_found("There's no such round. It may have been deleted.")
}

pub fn round_to_prepare(db: State, user: User, id: Str) -> Round {
  saved = round(db, user, id, :run_rounds)
  if saved.stage is not :preparing {
    fail calls.forbidden("This round has already been opened, so its words can't change.")
  }

  saved
}

pub fn closed_round(db: State, user: User, id: Str, action: Action) -> Round {
  saved = round(db, user, id, action)
  if saved.stage is not :closed {
    fail calls.forbidden("Everyone's spellings stay private until this round closes.")
  }

  saved
}

// ## Spellings

pub fn word_to_spell(db: State, user: User, round_id: Str, word_id: Str) -> Word {
  saved = round(db, user, round_id, :take_part)
  match saved.stage {
    :preparing => fail calls.forbidden("This round hasn't opened yet.")
    :closed => fail calls.forbidden("This round has closed, so that spelling wasn't saved.")
    :open => saved.word(word_id) else fail calls.not_found("This round has no such word.")
  }
}

pub fn own_spelling(db: State, user: User, round_id: Str, word_id: Str) -> Spelling? {
  claim if result is not none {
    db.spellings.row((round_id, user.id, word_id))?.owner == user.id
  }

  // It's the user's own row, as it was saved.
  claim match db.spellings.row((round_id, user.id, word_id)) {
    some(row) if row.owner == user.id => result == written.inside(row)
    else => result is none
  }

  stored = try db.spellings.get((round_id, user.id, word_id))
  stored.read(private_rows.read_as(user.id))
}

// A spelling without its speaker.
pub data Attempt { word_id: Text, spelling: Spelling }

pub Attempt is Ordered

// Everyone's spellings in a round. This is the only way to another person's.
pub fn attempts(db: State, user: User, round_id: Str) -> List<Attempt> {
  claim succeeds == (db.rounds.row(round_id)?.stage == :closed and user.role >= Role.speaker.rank())

  // It has each of this round's spellings once, just as it was saved, and none from another round.
  claim if succeeds { is_permutation(result, written.saved_in(db, round_id)) }

  // The table is in the order of its speakers, which would give them away.
  claim if succeeds { result.sorted((a, b) => a < b) }

  _ = closed_round(db, user, round_id, :take_part)
  rows = db.spellings.all().under(round_id).to_list()
  found = rows.map(((key, stored)) => {
    spelling = stored.read(private_rows.read_as(stored.owner)) else panic("its owner can read it")
    Attempt { word_id: key.2, spelling }
  })

  proof written.are_rows_in(db, round_id, rows)
  proof permutation_map(rows, written.rows_in(db, round_id), written.attempt_in)
  prove identical(found, rows.map(written.attempt_in))
  in_order(found)
}

fn in_order(take found: List<Attempt>) -> List<Attempt> {
  claim is_permutation(result, old found) and result.sorted((a, b) => a < b)

  found.sort()
  found
}

// ## Alphabets

// A round's candidates and their ids, oldest first.
pub fn candidates(db: State, user: User, round_id: Str) -> List<(Text, Candidate)> {
  claim succeeds
    == (db.rounds.row(round_id)?.stage == :closed and user.role >= Role.committee.rank())
  claim if succeeds {
    every (id, saved) in result { db.candidates.row((round_id, id)) == saved }
  }

  _ = closed_round(db, user, round_id, :draft_alphabets)
  db.candidates.all().under(round_id).to_list().map(((key, saved)) => (key.1, saved))
}

pub fn candidate(db: State, user: User, round_id: Str, id: Str) -> Candidate {
  claim if succeeds {
    user.role >= Role.committee.rank() and db.candidates.row((round_id, id)) == result
  }

  _ = closed_round(db, user, round_id, :draft_alphabets)
  db.candidates.get((round_id, id)) else fail calls.not_found("That alphabet has been deleted.")
}

pub fn may_change(user: User, saved: Candidate) -> Bool { saved.author_id == user.id }

pub fn own_candidate(db: State, user: User, round_id: Str, id: Str) -> Candidate {
  saved = candidate(db, user, round_id, id)
  if not may_change(user, saved) {
    fail calls.forbidden("Only its author can change an alphabet. Make a copy of your own.")
  }

  saved
}
