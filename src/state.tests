// These tests break each rule in `State.rules` on purpose. The mutations never do, so nothing else
// would notice if a rule were weakened or removed.

fn round_at(stage: Stage) -> Round {
  Round { details: Details { title: "Words" }, stage, since: Moment.epoch() }
}

// There's a round at each stage, whose id is the stage's name.
fn sample_state() -> State {
  var sample = State {}
  for stage in Stage.all { sample.rounds.insert(stage.name, round_at(stage)) }
  sample
}

// Returns the name of the rule that stops this person from making the edit, or "" if none does.
fn objection(user_id: Str, role: Role, make_edit: fn(edit State)) -> Text {
  before = sample_state()
  var after = copy before, tx = saved_state.fake_tx(user_id, Moment.epoch(), role.rank())
  make_edit(edit after)
  saved_state.run_rules(before, after, edit tx)
  if tx.broken_rule is some(rule) { "{rule.text()}" } else { "" }
}

test "only a facilitator sets someone else's name" {
  expect objection("ann", :waiting, db => db.names.put("ann", "Ann")) == ""
  expect objection("bo", :facilitator, db => db.names.put("ann", "Ann")) == ""
  expect objection("bo", :committee, db => db.names.put("ann", "Ann")).contains("else's name")
}

test "only a facilitator changes a round" {
  expect objection("fay", :facilitator, db => db.rounds.put("new", round_at(:preparing))) == ""
  rule = "only a facilitator changes a round"
  expect objection("cy", :committee, db => db.rounds.put("new", round_at(:preparing))) == rule
  expect objection("cy", :committee, db => db.rounds.remove("preparing")) == rule
}
