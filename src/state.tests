import ../share/helpers { alphabet_of, exception, with_exceptions }

// These tests break each rule in `State.rules` on purpose. The mutations never do, so nothing else
// would notice if a rule were weakened or removed.

fn round_at(stage: Stage) -> Round {
  word = Word { id: "w", meaning: "sun", sounds: ["s", "a"] }
  Round { details: Details { title: "Words" }, stage, since: Moment.epoch(), words: [word] }
}

// There's a round at each stage, whose id is the stage's name. Ann has spelled in the open one, and
// Cy has an alphabet for the closed one.
fn sample_state() -> State {
  var sample = State {}
  for stage in Stage.all { sample.rounds.insert(stage.name, round_at(stage)) }
  spell(edit sample, "open", "ann", ["s", "a"])
  sample.candidates.insert(("closed", "1"), drafted_by("cy"))
  sample
}

fn drafted_by(author_id: Str, letters: Str = "a=a,s=s") -> Candidate {
  Candidate { author_id, alphabet: alphabet_of("Plain", letters) }
}

fn spell(edit db: State, round_id: Str, speaker: Str, spelling: Spelling) {
  db.spellings.put((round_id, speaker, "w"), Private(speaker, spelling))
}

// Returns the name of the rule that stops this person from making the edit, or "" if none does.
fn objection(user_id: Str, role: Role, make_edit: fn(edit State)) -> Text {
  before = sample_state()
  var after = copy before, tx = saved_state.fake_tx(user_id, Moment.epoch(), role.rank())
  make_edit(edit after)
  saved_state.run_rules(before, after, edit tx)
  if tx.broken_rule is some(rule) { "{rule.text()}" } else { "" }
}

test "only a facilitator sets someone else's name" {
  expect objection("ann", :waiting, db => db.names.put("ann", "Ann")) == ""
  expect objection("bo", :facilitator, db => db.names.put("ann", "Ann")) == ""
  expect objection("bo", :committee, db => db.names.put("ann", "Ann")).contains("else's name")
}

test "only a facilitator changes a round" {
  expect objection("fay", :facilitator, db => db.rounds.put("new", round_at(:preparing))) == ""
  rule = "only a facilitator changes a round"
  expect objection("cy", :committee, db => db.rounds.put("new", round_at(:preparing))) == rule
  expect objection("cy", :committee, db => db.rounds.remove("preparing")) == rule
}

test "a round only moves forward" {
  (from, to) = (each(Stage.all), each(Stage.all))
  found = objection("fay", :facilitator, db => db.rounds.put(from.name, round_at(to)))
  expect found == if Int(to) - Int(from) is 0 | 1 { "" } else { "a round only moves forward" }
}

test "a round can't begin closed, and a closed one isn't deleted" {
  rule = "a round only moves forward"
  expect objection("fay", :facilitator, db => db.rounds.put("new", round_at(:closed))) == rule
  expect objection("fay", :facilitator, db => db.rounds.remove("closed")) == rule
}

test "a round's words don't change once it has opened" {
  stage = each(Stage.all)
  changed = Round {
    ..round_at(stage),
    words: [Word { id: "w", meaning: "sun", sounds: ["t", "a"] }],
  }

  found = objection("fay", :facilitator, db => db.rounds.put(stage.name, changed))
  expect if stage is :preparing { found == "" } else { found.contains("words don't change") }
}

test "each of a round's words has its own id" {
  id = each("w", "other")
  var round = round_at(:preparing)
  round.words = round.words + [Word { id, meaning: "moon", sounds: ["m", "a"] }]
  expect objection("fay", :facilitator, db => db.rounds.put("preparing", round))
    == if id == "w" { "each of a round's words has its own id" } else { "" }
}

test "a round that has spellings is never deleted" {
  expect objection("fay", :facilitator, db => db.rounds.remove("preparing")) == ""
  expect objection("fay", :facilitator, db => db.rounds.remove("open")).contains("never deleted")
}

test "only its speaker writes a spelling, and nobody deletes it" {
  rule = "only its speaker writes a spelling, and nobody deletes it"
  expect objection("ann", :speaker, db => spell(edit db, "open", "ann", ["z", "a"])) == ""
  expect objection("fay", :facilitator, db => spell(edit db, "open", "ann", ["z", "a"])) == rule
  expect objection("mal", :waiting, db => spell(edit db, "open", "mal", ["z", "a"])) == rule
  expect objection("ann", :speaker, db => db.spellings.remove(("open", "ann", "w"))) == rule

  owned_by_bo = Private<Spelling>("bo", ["z", "a"])
  writer = each("ann", "bo")
  expect objection(writer, :speaker, db => db.spellings.put(("open", "ann", "w"), owned_by_bo))
    == rule
}

test "spellings only change while their round is open" {
  round_id = each("preparing", "closed")
  expect objection("ann", :speaker, db => spell(edit db, round_id, "ann", ["z", "a"]))
    == "spellings only change while their round is open"
}

test "a spelling has an entry for each of its word's sounds" {
  expect objection("ann", :speaker, db => spell(edit db, "open", "ann", ["sa"]))
    .contains("an entry")
  expect objection("ann", :speaker, db => spell(edit db, "open", "ann", ["s", "a", "a"]))
    .contains("an entry")

  for_no_word = Private<Spelling>("ann", ["s", "a"])
  expect objection("ann", :speaker, db => db.spellings.put(("open", "ann", "x"), for_no_word))
    .contains("an entry")
}

test "only the committee drafts alphabets, and each their own" {
  rule = "only the committee drafts alphabets, and each their own"
  expect objection("di", :committee, db => db.candidates.put(("closed", "2"), drafted_by("di")))
    == ""
  expect objection("ann", :speaker, db => db.candidates.put(("closed", "2"), drafted_by("ann")))
    == rule
  expect objection("di", :committee, db => db.candidates.put(("closed", "2"), drafted_by("cy")))
    == rule
  expect objection("di", :committee, db => db.candidates.put(("closed", "1"), drafted_by("di")))
    == rule
  expect objection("fay", :facilitator, db => db.candidates.remove(("closed", "1"))) == rule
}

test "an alphabet has each sound of a closed round" {
  (round_id, letters) = each(("open", "a=a,s=s"), ("missing", "a=a,s=s"), ("closed", "a=a"))
  expect objection(
    "cy",
    :committee,
    db => db.candidates.put((round_id, "2"), drafted_by("cy", letters)),
  ) == "an alphabet has each sound of a closed round"
}

test "a sound has up to six exceptions, each with a side, and naming only the round's sounds" {
  (after, before, times, is_allowed) = each(
    ("#", "", 6, true),
    ("", "# a s", 1, true),
    ("#", "", 7, false),
    ("", "", 1, false),
    ("a z", "a", 1, false),
    ("a", "a z", 1, false),
  )

  var candidate = drafted_by("cy")
  exceptions = List.filled(times, exception("x", after: after, before: before))
  candidate.alphabet = with_exceptions(candidate.alphabet, "s", exceptions)
  found = objection("cy", :committee, db => db.candidates.put(("closed", "1"), candidate))
  expect if is_allowed { found == "" } else { found.contains("up to six exceptions") }
}
