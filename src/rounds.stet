// Rounds, which a facilitator prepares, opens and closes.
import calls { Edit, Seen }
import server/backend { Tx, User }
import ../share/round { Details, Stage, Title }
import ../share/word { Word }
import ./access
import ./state { Round, State }

pub data ShownRound {
  key id: Text,
  details: Details,
  stage: Stage,
  since: Moment,
  words: List<Word>,
}

fn shown(id: Str, round: Round) -> ShownRound {
  ShownRound {
    id,
    details: round.details,
    stage: round.stage,
    since: round.since,
    words: round.words,
  }
}

export query list(user: User, db: State) -> List<ShownRound> {
  access.rounds(db, user).map(((id, round)) => shown(id, round))
}

export query one(user: User, db: State, id: Text) -> ShownRound {
  shown(id, access.round(db, user, id, :take_part))
}

export mutation create(user: User, edit db: State, edit tx: Tx, details: Details) -> Text {
  access.permit(user, :run_rounds)
  id = tx.new_id()
  db.rounds.insert(id, Round { details, since: tx.now })
  id
}

export mutation describe(user: User, edit db: State, id: Text, change: Edit<Details>) -> Details {
  var round = access.round(db, user, id, :run_rounds)
  round.details = change.over(round.details)
  db.rounds.put(id, round)
  round.details
}

// Starts a new round with the same words, and none of the spellings.
export mutation duplicate(user: User, edit db: State, edit tx: Tx, id: Text) -> Text {
  round = access.round(db, user, id, :run_rounds)
  title = Title.of("{round.details.title} (copy)") else round.details.title
  details = Details { ..round.details, title }
  new_id = tx.new_id()
  db.rounds.insert(new_id, Round { details, since: tx.now, words: round.words })
  new_id
}

// This fixes the words, so it's refused if another facilitator has changed them unseen.
export mutation open(user: User, edit db: State, edit tx: Tx, seen: Seen<ShownRound>) {
  id = seen.value.id
  round = access.round_to_prepare(db, user, id)
  seen.check_unchanged(shown(id, round))
  if round.words.is_empty() {
    fail calls.invalid("Add at least one word before you open the round.")
  }

  db.rounds.put(id, Round { ..round, stage: :open, since: tx.now })
}

export mutation close(user: User, edit db: State, edit tx: Tx, id: Text) {
  round = access.round(db, user, id, :run_rounds)
  if round.stage is :closed { return }
  if round.stage is :preparing or db.spellings.count_under(id) == 0 {
    fail calls.invalid("Nobody has spelled a word yet, so there would be nothing to tally.")
  }

  db.rounds.put(id, Round { ..round, stage: :closed, since: tx.now })
}

export mutation delete(user: User, edit db: State, seen: Seen<ShownRound>) {
  id = seen.value.id
  round = access.round(db, user, id, :run_rounds)
  seen.check_unchanged(shown(id, round))
  if round.stage is :closed or db.spellings.count_under(id) > 0 {
    fail calls.forbidden("Someone has spelled in this round, so it has to be kept.")
  }

  db.rounds.remove(id)
}
