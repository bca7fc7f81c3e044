// The tests behind `State.rules`. Each compares the State before a change with the State after it.
import server/saved_state { Tx }
import ../share/alphabet { Alphabet, Choice, Exception }
import ../share/round { Stage }
import ../share/word { Sound, Word, inventory }
import ./roles { Role }
import ./state { State }

pub fn names_by_owner(before: State, after: State, tx: Tx) -> Bool {
  tx.role >= Role.facilitator.rank()
    or after.names.all_changes(before.names, (id, _, _) => id == tx.user_id)
}

// ## Rounds

pub fn rounds_by_facilitator(before: State, after: State, tx: Tx) -> Bool {
  after.rounds.all_changes(before.rounds, (_, _, _) => tx.role >= Role.facilitator.rank())
}

pub fn rounds_move_forward(before: State, after: State) -> Bool {
  after.rounds.all_changes(before.rounds, (_, was, now) => is_step_forward(was?.stage, now?.stage))
}

// A round's stage is none before it's created, and after it's deleted.
fn is_step_forward(from: Stage?, to: Stage?) -> Bool {
  match (from, to) {
    (none, some(:preparing)) => true
    (some(:preparing), some(:open)) | (some(:open), some(:closed)) => true
    (_, none) => from != :closed
    else => from == to
  }
}

pub fn words_are_fixed(before: State, after: State) -> Bool {
  after.rounds.all_changes(before.rounds, (_, old_round, new_round) => {
    (some(was), some(now)) = (old_round, new_round) else return true
    was.stage is :preparing or now.words == was.words
  })
}

// Spellings are saved under their word's id, so two words that shared one would each count them.
pub fn words_have_own_ids(before: State, after: State) -> Bool {
  after.rounds.all_new_values(
    before.rounds,
    round => round.words,
    words => Set.of(words.map(word => word.id)).size == words.size,
  )
}

pub fn spelled_rounds_stay(before: State, after: State) -> Bool {
  after.rounds.all_changes(
    before.rounds,
    (id, _, now) => now is not none or after.spellings.count_under(id) == 0,
  )
}

// ## Spellings

pub fn spellings_by_speaker(before: State, after: State, tx: Tx) -> Bool {
  after.spellings.all_changes(before.spellings, ((_, speaker_id, _), _, now) => {
    speaker_id == tx.user_id and now?.owner == tx.user_id and tx.role >= Role.speaker.rank()
  })
}

pub fn spellings_while_open(before: State, after: State) -> Bool {
  after.spellings.all_changes(
    before.spellings,
    ((round_id, _, _), _, _) => before.rounds.get(round_id)?.stage == :open,
  )
}

// ## Alphabets

pub fn alphabets_by_author(before: State, after: State, tx: Tx) -> Bool {
  after.candidates.all_changes(before.candidates, (_, was, now) => {
    tx.role >= Role.committee.rank()
      and (was is none or was?.author_id == tx.user_id)
      and (now is none or now?.author_id == tx.user_id)
  })
}

pub fn alphabets_cover_sounds(before: State, after: State) -> Bool {
  after.candidates.all_changes(before.candidates, ((round_id, _), _, now) => {
    candidate = now else return true
    round = after.rounds.get(round_id) else return false
    round.stage is :closed and candidate.alphabet.covers(round.words)
  })
}

pub fn exceptions_suit_round(before: State, after: State) -> Bool {
  after.candidates.all_changes(before.candidates, ((round_id, _), _, now) => {
    candidate = now else return true
    round = after.rounds.get(round_id) else return false
    are_proper(candidate.alphabet, round.words)
  })
}

pub fn are_proper(alphabet: Alphabet, words: [Word]) -> Bool {
  sounds = Set.of(inventory(words))
  alphabet.choices.all(choice => has_proper_exceptions(choice, sounds))
}

pub fn has_proper_exceptions(choice: Choice, sounds: Set<Sound>) -> Bool {
  choice.exceptions.size <= 6 and choice.exceptions.all(it => has_proper_sides(it, sounds))
}

fn has_proper_sides(exception: Exception, sounds: Set<Sound>) -> Bool {
  Exception { left, right, .. } = exception
  (left.has_edge or right.has_edge or left.sounds.size + right.sounds.size > 0)
    and left.sounds.all(sound => sounds.has(sound))
    and right.sounds.all(sound => sounds.has(sound))
}
