// The words of a round that's being prepared.
import calls { Edit, Seen }
import unicode
import server/backend { Tx, User }
import ../share/word { Meaning, Sounds, Word, Words, max_sounds, max_words, read_sounds }
import ./access
import ./state { Round, State }

// A word as a facilitator types it, with spaces between its sounds.
pub data Entry { meaning: Meaning, sounds: Text }

const sounds_advice = "Enter 1 to {max_sounds} sounds, with a space between one and the next."

export mutation add(user: User, edit db: State, edit tx: Tx, id: Text, entry: Entry) {
  round = access.round_to_prepare(db, user, id)
  word = Word { id: tx.new_id(), meaning: entry.meaning, sounds: sounds_of(entry) }
  save(edit db, id, round, round.words + [word])
}

// Adds a word for each line. If any line can't be read, none is added.
export mutation add_list(user: User, edit db: State, edit tx: Tx, id: Text, lines: Text) {
  round = access.round_to_prepare(db, user, id)
  var words: List<Word> = copy round.words
  for (meaning, sounds) in read_list(lines) {
    words.push(Word { id: tx.new_id(), meaning, sounds })
  }

  save(edit db, id, round, words)
}

export mutation update(
  user: User,
  edit db: State,
  id: Text,
  word_id: Text,
  change: Edit<Entry>,
) -> Entry {
  round = access.round_to_prepare(db, user, id)
  var words: List<Word> = copy round.words
  at = position(words, word_id)
  entry = change.over(entry_for(words[at]))
  words[at] = Word { id: word_id, meaning: entry.meaning, sounds: sounds_of(entry) }
  save(edit db, id, round, words)
  entry_for(words[at])
}

export mutation remove(user: User, edit db: State, id: Text, seen: Seen<Word>) {
  round = access.round_to_prepare(db, user, id)
  word = round.word(seen.value.id) else return
  seen.check_unchanged(word)
  save(edit db, id, round, round.words.filter(other => other.id != word.id))
}

// Puts a word just before another, or else last.
export mutation move(user: User, edit db: State, id: Text, word_id: Text, before_id: Text?) {
  round = access.round_to_prepare(db, user, id)
  var words: List<Word> = copy round.words
  word = words.remove(position(words, word_id))
  words.insert(if before_id is some(next) { position(words, next) } else { words.size }, word)
  save(edit db, id, round, words)
}

fn save(edit db: State, id: Str, round: Round, words: List<Word>) {
  within_limit = Words.of(words) else fail calls.invalid("A round has room for {max_words} words.")
  db.rounds.put(id, Round { ..round, words: within_limit })
}

fn position(words: [Word], word_id: Str) -> Size {
  words.find_where(word => word.id == word_id)
    else fail calls.not_found("That word has been removed.")
}

fn entry_for(word: Word) -> Entry {
  Entry { meaning: word.meaning, sounds: word.sounds.join(" ") }
}

fn sounds_of(entry: Entry) -> Sounds {
  read_sounds(entry.sounds) else fail calls.invalid(sounds_advice, field: "sounds")
}

// A line has a meaning and its sounds. Between them is "=", or a tab if it's from a spreadsheet.
fn read_list(text: Str) -> List<(Meaning, Sounds)> {
  var words = List<(Meaning, Sounds)>()
  for index, line in text.lines() {
    if line.is_blank() { continue }
    advice = "Line {index + 1} needs a short meaning, then =, then 1 to {max_sounds} sounds with spaces between them, and no other column."
    words.push(read_line(line) else fail calls.invalid(advice, field: "lines"))
  }

  words
}

fn read_line(line: Str) -> (Meaning, Sounds)? {
  (meaning, sounds) = try halves(line)
  (try Meaning.of(meaning), try read_sounds(sounds))
}

// Tabs beside an = only line it up. Any others divide cells, and it takes just two of those.
fn halves(line: Str) -> (Str, Str)? {
  if line.cut_last('=') is (before, some(after))
      and cells(before).size <= 1
      and cells(after).size <= 1 {
    return (unicode.trim(before), after)
  }

  [meaning, sounds] = cells(line) else return none
  (meaning, sounds)
}

fn cells(text: Str) -> List<Str> {
  text.split('\t').list().map(cell => unicode.trim(cell)).filter(cell => not cell.is_empty())
}
