// The tallies of a closed round.
import unicode
import server/backend { User }
import ../share/letters { Spelling, counted_form }
import ../share/tally { Count, Results, SoundTally, WordTally, tally }
import ../share/word { Word, inventory }
import ./access
import ./access { Attempt }
import ./counting { is_word_tally, spellings_of, times_at, times_for_sound, times_in_word }
import ./roles { Role }
import ./state { State }
import ./written

export query of_round(user: User, db: State, id: Text) -> Results {
  claim succeeds == (db.rounds.row(id)?.stage == :closed and user.role >= Role.speaker.rank())

  // Every figure is a plain count of the rows that are saved for this round.
  claim if succeeds {
    db.rounds.row(id) is some(saved)
      and counting.are_tallies(result, saved.words, written.saved_in(db, id))
  }

  claim if succeeds { result.speakers == speakers_in(db, id).size }

  round = access.round(db, user, id, :take_part)
  attempts = access.attempts(db, user, id)
  found = results_of(round.words, attempts, speakers_in(db, id).size)
  proof counting.order_is_ignored(found, round.words, attempts, written.saved_in(db, id))
  found
}

fn results_of(test_words: [Word], attempts: [Attempt], speakers: Int) -> Results {
  claim counting.are_tallies(result, test_words, attempts) and result.speakers == speakers

  by_word = group_by_word(attempts)
  var words = List<WordTally>(), by_sound = Map<Text, List<Text>>()
  for done, word in test_words {
    invariant words.size == done and every i in 0..done {
      is_word_tally(words[i], test_words[i], spellings_of(attempts, test_words[i]))
    }

    invariant every sound: Text, form: Text {
      gathered(by_sound, sound, form) == times_for_sound(attempts, test_words[..done], sound, form)
    }

    words.push(tally_word(edit by_sound, word, by_word.get(word.id) else []))
  }

  sounds = inventory(test_words)
    .map(sound => SoundTally { sound, counts: tally(by_sound.get(sound) else []) })
  Results { speakers, sounds, words }
}

// Also adds what was written for each of the word's sounds to `by_sound`.
fn tally_word(
  edit by_sound: Map<Text, List<Text>>,
  word: Word,
  spellings: [Spelling],
) -> WordTally {
  claim is_word_tally(result, word, spellings)
  claim every sound: Text, form: Text {
    gathered(by_sound, sound, form)
      == gathered(old by_sound, sound, form) + times_in_word(spellings, word.sounds, sound, form)
  }

  var columns = List<List<Count>>()
  for position, next in word.sounds {
    invariant columns.size == position
      and every i in 0..position { counting.is_column_tally(columns[i], spellings, i) }
    invariant every sound: Text, form: Text {
      gathered(by_sound, sound, form)
        == gathered(old by_sound, sound, form)
          + range_list(0, position)
            .sum(i => if word.sounds.get(i) == sound { times_at(spellings, i, form) } else { 0 })
    }

    column = letters_at(spellings, position)
    columns.push(tally(column))
    gather(edit by_sound, next, column)
  }

  WordTally { word, counts: tally(whole_words(spellings)), by_sound: columns }
}

fn gather(edit by_sound: Map<Text, List<Text>>, next: Text, take column: List<Text>) {
  claim every sound: Text, form: Text {
    gathered(by_sound, sound, form)
      == gathered(old by_sound, sound, form)
        + if sound == next { (old column).count(text => text == form) } else { 0 }
  }

  by_sound.get_or_insert(next, []).append(column)
}

fn whole_words(spellings: [Spelling]) -> List<Text> {
  claim every form: Text {
    result.count(text => text == form) == counting.times_whole(spellings, form)
  }

  spellings.map(spelling => counted_form(spelling.map(it => Text(unicode.trim(it))).join("")))
}

// How often `form` is among what has been gathered for this sound.
spec fn gathered(by_sound: Map<Text, List<Text>>, sound: Text, form: Text) -> Int {
  (by_sound.get(sound) else []).count(text => text == form)
}

pub fn group_by_word(attempts: [Attempt]) -> Map<Text, List<Spelling>> {
  claim every word: Word {
    identical(result.get(word.id) else [], spellings_of(attempts, word))
  }

  var by_word = Map<Text, List<Spelling>>()
  for attempt in attempts {
    by_word.get_or_insert(attempt.word_id, []).push(attempt.spelling)
  }

  by_word
}

// What each of a word's spellings has for the sound at this position.
fn letters_at(spellings: [Spelling], position: Int) -> List<Text> {
  claim every form: Text {
    result.count(text => text == form) == times_at(spellings, position, form)
  }

  spellings.map(spelling => counted_form(spelling[position]))
}

pub fn speakers_in(db: State, id: Str) -> Set<Text> {
  claim every speaker: Text {
    result.has(speaker) == any row in written.rows_in(db, id) { row.0.1 == speaker }
  }

  keys = db.spellings.all().under(id).keys()
  prove every key in keys {
    any row in db.spellings.entries() { row.0 == key and key.0 == id }
  }

  prove every key in keys {
    any row in written.rows_in(db, id) { row.0 == key }
  }

  prove every row in written.rows_in(db, id) { keys.has(row.0) }
  Set.of(keys.map(key => key.1))
}
