// Rounds, which a facilitator prepares, opens and closes.
import calls { Edit }
import server/backend { Tx, User }
import ../share/round { Details, Stage }
import ./access
import ./state { Round, State }

pub data RoundSummary { key id: Text, details: Details, stage: Stage, since: Moment }

fn summary(id: Str, round: Round) -> RoundSummary {
  RoundSummary { id, details: round.details, stage: round.stage, since: round.since }
}

export query list(user: User, db: State) -> List<RoundSummary> {
  access.rounds(db, user).map(((id, round)) => summary(id, round))
}

export query one(user: User, db: State, id: Text) -> RoundSummary {
  summary(id, access.round(db, user, id, :take_part))
}

export mutation create(user: User, edit db: State, edit tx: Tx, details: Details) -> Text {
  access.permit(user, :run_rounds)
  id = tx.new_id()
  db.rounds.insert(id, Round { details, since: tx.now })
  id
}

export mutation describe(user: User, edit db: State, id: Text, change: Edit<Details>) -> Details {
  var round = access.round(db, user, id, :run_rounds)
  round.details = change.over(round.details)
  db.rounds.put(id, round)
  round.details
}
