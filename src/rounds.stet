// Rounds, which a facilitator prepares, opens and closes.
import calls { Edit }
import server/backend { Tx, User }
import ../share/round { Details, Stage }
import ../share/word { Word }
import ./access
import ./state { Round, State }

pub data ShownRound {
  key id: Text,
  details: Details,
  stage: Stage,
  since: Moment,
  words: List<Word>,
}

fn shown(id: Str, round: Round) -> ShownRound {
  ShownRound {
    id,
    details: round.details,
    stage: round.stage,
    since: round.since,
    words: round.words,
  }
}

export query list(user: User, db: State) -> List<ShownRound> {
  access.rounds(db, user).map(((id, round)) => shown(id, round))
}

export query one(user: User, db: State, id: Text) -> ShownRound {
  shown(id, access.round(db, user, id, :take_part))
}

export mutation create(user: User, edit db: State, edit tx: Tx, details: Details) -> Text {
  access.permit(user, :run_rounds)
  id = tx.new_id()
  db.rounds.insert(id, Round { details, since: tx.now })
  id
}

export mutation describe(user: User, edit db: State, id: Text, change: Edit<Details>) -> Details {
  var round = access.round(db, user, id, :run_rounds)
  round.details = change.over(round.details)
  db.rounds.put(id, round)
  round.details
}
