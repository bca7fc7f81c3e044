// The tallies of a closed round.
import server/backend { User }
import ../share/letters { Spelling, counted_form }
import ../share/tally { Results, SoundTally, WordTally, tally }
import ../share/word { Word, inventory }
import ./access
import ./access { Attempt }
import ./state { State }

export query of_round(user: User, db: State, id: Text) -> Results {
  round = access.round(db, user, id, :take_part)
  by_word = group_by_word(access.attempts(db, user, id))
  var words = List<WordTally>(), by_sound = Map<Text, List<Text>>()
  for word in round.words {
    spellings = by_word.get(word.id) else []
    columns = List.filled_by(word.sounds.size, i => letters_at(spellings, i))
    for i, sound in word.sounds { by_sound.get_or_insert(sound, []).extend(columns[i]) }
    words.push(WordTally {
      word,
      counts: tally(spellings.map(spelling => counted_form(spelling.join("")))),
      by_sound: columns.map(column => tally(column)),
    })
  }

  sounds = inventory(round.words)
    .map(sound => SoundTally { sound, counts: tally(by_sound.get(sound) else []) })
  Results { speakers: count_speakers(db, id), sounds, words }
}

pub fn group_by_word(attempts: [Attempt]) -> Map<Text, List<Spelling>> {
  var by_word = Map<Text, List<Spelling>>()
  for attempt in attempts {
    by_word.get_or_insert(attempt.word_id, []).push(attempt.spelling)
  }

  by_word
}

// What each of a word's spellings has for the sound at this position.
fn letters_at(spellings: [Spelling], position: Int) -> List<Text> {
  spellings.map(spelling => counted_form(spelling[position]))
}

fn count_speakers(db: State, id: Str) -> Int {
  Set.of(db.spellings.all().under(id).keys().map(key => key.1)).size
}
