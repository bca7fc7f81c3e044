// The committee's candidate alphabets.
import calls { Edit, Seen }
import server/backend { Tx, User }
import ../share/alphabet { Alphabet, Choice, Side, max_exceptions, too_many_exceptions }
import ../share/word { Sound, inventory }
import ./access
import ./account
import ./rules
import ./state { Candidate, Round, State }

const max_per_author = 10

pub data ShownCandidate { key id: Text, alphabet: Alphabet, author: Text, may_change: Bool }

fn shown(db: State, user: User, id: Str, saved: Candidate) -> ShownCandidate {
  ShownCandidate {
    id,
    alphabet: saved.alphabet,
    author: account.name_of(db, saved.author_id),
    may_change: access.may_change(user, saved),
  }
}

export query list(user: User, db: State, round_id: Text) -> List<ShownCandidate> {
  access.candidates(db, user, round_id).map(((id, saved)) => shown(db, user, id, saved))
}

export query one(user: User, db: State, round_id: Text, id: Text) -> ShownCandidate {
  shown(db, user, id, access.candidate(db, user, round_id, id))
}

export mutation create(
  user: User,
  edit db: State,
  edit tx: Tx,
  round_id: Text,
  alphabet: Alphabet,
) -> Text {
  // It adds just what was sent, as the user's own, and changes nothing else.
  claim if succeeds {
    (old db).candidates.row((round_id, result)) is none
      and db.candidates.row((round_id, result)) == Candidate { author_id: user.id, alphabet }
      and db.candidates.differs_only_at(old db.candidates, (round_id, result))
      and identical(db, State { ..old db, candidates: db.candidates })
  }

  check_alphabet(access.closed_round(db, user, round_id, :draft_alphabets), alphabet)
  own = access.candidates(db, user, round_id).count(((_, saved)) => access.may_change(user, saved))
  if own >= max_per_author {
    fail calls.invalid("You have {max_per_author} alphabets in this round. Delete one first.")
  }

  id = tx.new_id()
  db.candidates.insert((round_id, id), Candidate { author_id: user.id, alphabet })
  id
}

export mutation update(
  user: User,
  edit db: State,
  round_id: Text,
  id: Text,
  change: Edit<Alphabet>,
) -> Alphabet {
  saved = access.own_candidate(db, user, round_id, id)
  alphabet = change.over(saved.alphabet)
  check_alphabet(access.closed_round(db, user, round_id, :draft_alphabets), alphabet)
  db.candidates.put((round_id, id), Candidate { ..saved, alphabet })
  alphabet
}

export mutation delete(user: User, edit db: State, round_id: Text, id: Text, seen: Seen<Alphabet>) {
  seen.check_unchanged(access.own_candidate(db, user, round_id, id).alphabet)
  db.candidates.remove((round_id, id))
}

fn check_alphabet(round: Round, alphabet: Alphabet) {
  claim if succeeds { rules.are_proper(alphabet, round.words) }

  if not alphabet.covers(round.words) {
    fail calls.invalid("An alphabet needs one entry for each of the round's sounds.")
  }

  sounds = Set.of(inventory(round.words))
  for row, choice in alphabet.choices { check_exceptions(choice, row, sounds) }
  ids = alphabet.choices.flat_map(choice => choice.exceptions.map(exception => exception.id))
  if has_repeats(ids) { fail calls.invalid("Each exception needs its own id.") }
}

fn check_exceptions(choice: Choice, row: Size, sounds: Set<Sound>) {
  claim if succeeds { rules.has_proper_exceptions(choice, sounds) }

  if choice.exceptions.size > max_exceptions {
    fail calls.invalid(too_many_exceptions(choice.sound))
  }

  for i, exception in choice.exceptions {
    name = "Exception {i + 1} of /{choice.sound}/"
    field = "choices[{row}].exceptions[{i}].letters"
    if not exception.has_side() {
      fail calls.invalid("{name} needs a side. Choose one, or remove it.", field: field)
    }

    check_side(exception.left, sounds, name, field)
    check_side(exception.right, sounds, name, field)
  }
}

fn check_side(side: Side, sounds: Set<Sound>, name: Str, field: Str) {
  if side.sounds.first_where(sound => not sounds.has(sound)) is some(unknown) {
    fail calls.invalid(
      "{name} names /{unknown}/, which isn't one of this round's sounds.",
      field: field,
    )
  }

  if has_repeats(side.sounds) {
    fail calls.invalid("{name} names a sound twice on one side.", field: field)
  }
}

fn has_repeats<T: Key + Copy>(items: [T]) -> Bool { Set.of(items).size < items.size }
