// The committee's candidate alphabets.
import calls { Edit, Seen }
import server/backend { Tx, User }
import ../share/alphabet { Alphabet }
import ./access
import ./account
import ./state { Candidate, Round, State }

const max_per_author = 10

pub data ShownCandidate { key id: Text, alphabet: Alphabet, author: Text, may_change: Bool }

fn shown(db: State, user: User, id: Str, saved: Candidate) -> ShownCandidate {
  ShownCandidate {
    id,
    alphabet: saved.alphabet,
    author: account.name_of(db, saved.author_id),
    may_change: access.may_change(user, saved),
  }
}

export query list(user: User, db: State, round_id: Text) -> List<ShownCandidate> {
  access.candidates(db, user, round_id).map(((id, saved)) => shown(db, user, id, saved))
}

export query one(user: User, db: State, round_id: Text, id: Text) -> ShownCandidate {
  shown(db, user, id, access.candidate(db, user, round_id, id))
}

export mutation create(
  user: User,
  edit db: State,
  edit tx: Tx,
  round_id: Text,
  alphabet: Alphabet,
) -> Text {
  check_covers(access.closed_round(db, user, round_id, :draft_alphabets), alphabet)
  own = access.candidates(db, user, round_id).count(((_, saved)) => access.may_change(user, saved))
  if own >= max_per_author {
    fail calls.invalid("You have {max_per_author} alphabets in this round. Delete one first.")
  }

  id = tx.new_id()
  db.candidates.insert((round_id, id), Candidate { author_id: user.id, alphabet })
  id
}

export mutation update(
  user: User,
  edit db: State,
  round_id: Text,
  id: Text,
  change: Edit<Alphabet>,
) -> Alphabet {
  saved = access.own_candidate(db, user, round_id, id)
  alphabet = change.over(saved.alphabet)
  check_covers(access.closed_round(db, user, round_id, :draft_alphabets), alphabet)
  db.candidates.put((round_id, id), Candidate { ..saved, alphabet })
  alphabet
}

export mutation delete(user: User, edit db: State, round_id: Text, id: Text, seen: Seen<Alphabet>) {
  seen.check_unchanged(access.own_candidate(db, user, round_id, id).alphabet)
  db.candidates.remove((round_id, id))
}

fn check_covers(round: Round, alphabet: Alphabet) {
  if not alphabet.covers(round.words) {
    fail calls.invalid("An alphabet needs one entry for each of the round's sounds.")
  }
}
