// What people do in a scene, by calling the server as the page would.
import calls { Edit, ExportCall, Seen }
import csv
import server/scenarios { TestClient }
import ../../share/alphabet { Alphabet }
import ../../share/letters { Spelling }
import ../../share/round { Details }
import ../../share/word { Word }
import ../alphabets
import ../rounds { ShownRound }
import ../sheet
import ../spelling
import ../words

// ## Rounds

pub fn new_round(facilitator: TestClient, title: Str = "First words") -> Text {
  facilitator.send(Server.rounds.create(Details { title }))
}

pub fn as_seen(member: TestClient, id: Str) -> Seen<ShownRound> {
  Seen.of(member.send(Server.rounds.one(id)))
}

// `words` has lines such as "moon = s a ŋ".
pub fn opened_round(facilitator: TestClient, words: Str, title: Str = "First words") -> Text {
  id = new_round(facilitator, title: title)
  facilitator.send(Server.words.add_list(id, words))
  facilitator.send(Server.rounds.open(as_seen(facilitator, id)))
  id
}

pub fn close_round(facilitator: TestClient, id: Str) { facilitator.send(Server.rounds.close(id)) }

// A round that was closed once its facilitator, and then the `others`, had each given `spell` their
// spellings.
pub fn closed_round(
  facilitator: TestClient,
  words: Str,
  spellings: [Str],
  others: [(TestClient, [Str])] = [],
  title: Str = "First words",
) -> Text {
  id = opened_round(facilitator, words, title: title)
  spell(facilitator, id, spellings)
  for (speaker, theirs) in others { spell(speaker, id, theirs) }
  close_round(facilitator, id)
  id
}

// A copy's words have the same ids as the original's, so only the round tells their spellings
// apart.
pub fn opened_copy(facilitator: TestClient, original_id: Str) -> Text {
  id = facilitator.send(Server.rounds.duplicate(original_id))
  facilitator.send(Server.rounds.open(as_seen(facilitator, id)))
  id
}

pub fn words_of(member: TestClient, id: Str) -> List<Word> {
  member.send(Server.rounds.one(id)).words
}

// ## Spellings

// The call that saves a spelling of the word at this position. `typed` has a | between its sounds.
pub fn saving(speaker: TestClient, id: Str, position: Int, typed: Str) -> ExportCall<Spelling> {
  own = copy speaker.send(Server.spelling.mine(id))[position]
  spelling: Spelling = typed.split('|').list().map(letters => Text(letters))
  Server.spelling.save(id, own.word.id, Edit.of(own.spelling, spelling))
}

// Spells the round's words in order, and skips any that's given as "".
pub fn spell(speaker: TestClient, id: Str, words: [Str]) {
  for position, typed in words {
    if not typed.is_empty() { _ = speaker.send(saving(speaker, id, position, typed)) }
  }
}

// The download's rows, without its heading.
pub fn downloaded(member: TestClient, id: Str) -> List<List<Text>> {
  csv.rows(member.send(Server.sheet.of_round(id)), ',')[1..].list()
}

// ## Alphabets

pub fn draft(member: TestClient, round_id: Str, alphabet: Alphabet) -> Text {
  member.send(Server.alphabets.create(round_id, alphabet))
}

pub fn alphabets_in(member: TestClient, round_id: Str) -> List<Alphabet> {
  member.send(Server.alphabets.list(round_id)).map(it => it.alphabet)
}
