// What a round's tallies have to be, as plain counts. None of this is built, and results.stet is
// proved against it.
import unicode
import ../share/letters { Spelling, counts_as }
import ../share/tally { Count, Results, WordTally, is_tidy, times_typed }
import ../share/word { Word }
import ./access { Attempt }

pub spec fn are_tallies(found: Results, words: [Word], attempts: [Attempt]) -> Bool {
  has_each_sound_once(found, words)
    and every tally in found.sounds { is_sound_tally(tally.counts, attempts, words, tally.sound) }
    and found.words.size == words.size
    and every i in 0..words.size {
      is_word_tally(found.words[i], words[i], spellings_of(attempts, words[i]))
    }
}

spec fn has_each_sound_once(found: Results, words: [Word]) -> Bool {
  found.sounds.all_distinct(tally => tally.sound)
    and every word in words {
      every sound in word.sounds {
        any tally in found.sounds { tally.sound == sound }
      }
    }
    and every tally in found.sounds {
      any word in words { word.sounds.has(tally.sound) }
    }
}

spec fn is_sound_tally(counts: [Count], attempts: [Attempt], words: [Word], sound: Text) -> Bool {
  is_tidy(counts) and every form: Text {
    times_typed(counts, form) == times_for_sound(attempts, words, sound, form)
  }
}

pub spec fn is_word_tally(tally: WordTally, word: Word, spellings: [Spelling]) -> Bool {
  identical(tally.word, word)
    and is_tidy(tally.counts)
    and every form: Text {
      times_typed(tally.counts, form) == times_whole(spellings, form)
    }
    and tally.by_sound.size == word.sounds.size
    and every i in 0..word.sounds.size { is_column_tally(tally.by_sound[i], spellings, i) }
}

// The tally for the sound at one position in a word.
pub spec fn is_column_tally(counts: [Count], spellings: [Spelling], position: Int) -> Bool {
  is_tidy(counts) and every form: Text {
    times_typed(counts, form) == times_at(spellings, position, form)
  }
}

pub spec fn spellings_of(attempts: [Attempt], word: Word) -> [Spelling] {
  attempts.filter(attempt => attempt.word_id == word.id).map(attempt => attempt.spelling)
}

// How often anyone wrote `form` for this sound, in any word, and at any place in it.
pub spec fn times_for_sound(attempts: [Attempt], words: [Word], sound: Text, form: Text) -> Int {
  words.sum(word => times_in_word(spellings_of(attempts, word), word.sounds, sound, form))
}

pub spec fn times_in_word(spellings: [Spelling], sounds: [Text], sound: Text, form: Text) -> Int {
  range_list(0, sounds.size)
    .sum(i => if sounds.get(i) == sound { times_at(spellings, i, form) } else { 0 })
}

pub spec fn times_at(spellings: [Spelling], position: Int, form: Text) -> Int {
  spellings.count(spelling => spelling.get(position) is some(letters) and counts_as(letters, form))
}

// A word is made of its sounds' letters, without the spaces around them.
pub spec fn times_whole(spellings: [Spelling], form: Text) -> Int {
  spellings.count(spelling => counts_as(spelling.map(it => Text(unicode.trim(it))).join(""), form))
}

// ## The order of the spellings makes no difference

pub proof fn order_is_ignored(found: Results, words: [Word], a: [Attempt], b: [Attempt]) {
  require is_permutation(a, b), are_tallies(found, words, a)
  claim are_tallies(found, words, b)

  prove every word in words { is_permutation(spellings_of(a, word), spellings_of(b, word)) } by {
    same_spellings(a, b, word)
  }

  prove every i in 0..words.size {
    is_word_tally(found.words[i], words[i], spellings_of(b, words[i]))
  } by {
    same_word_tally(found.words[i], words[i], spellings_of(a, words[i]), spellings_of(b, words[i]))
  }

  prove every sound: Text, form: Text {
    times_for_sound(a, words, sound, form) == times_for_sound(b, words, sound, form)
  } by {
    same_times_for_sound(a, b, words, sound, form)
  }
}

proof fn same_spellings(a: [Attempt], b: [Attempt], word: Word) {
  require is_permutation(a, b)
  claim is_permutation(spellings_of(a, word), spellings_of(b, word))

  permutation_filter(a, b, it => it.word_id == word.id)
  permutation_map(
    a.filter(it => it.word_id == word.id),
    b.filter(it => it.word_id == word.id),
    it => it.spelling,
  )
}

proof fn same_word_tally(tally: WordTally, word: Word, a: [Spelling], b: [Spelling]) {
  require is_permutation(a, b), is_word_tally(tally, word, a)
  claim is_word_tally(tally, word, b)
}

proof fn same_times_in_word(a: [Spelling], b: [Spelling], sounds: [Text], sound: Text, form: Text) {
  require is_permutation(a, b)
  claim times_in_word(a, sounds, sound, form) == times_in_word(b, sounds, sound, form)
}

proof fn same_times_for_sound(a: [Attempt], b: [Attempt], words: [Word], sound: Text, form: Text) {
  require is_permutation(a, b)
  claim times_for_sound(a, words, sound, form) == times_for_sound(b, words, sound, form)

  prove every word in words {
    times_in_word(spellings_of(a, word), word.sounds, sound, form)
      == times_in_word(spellings_of(b, word), word.sounds, sound, form)
  } by {
    same_spellings(a, b, word)
    same_times_in_word(spellings_of(a, word), spellings_of(b, word), word.sounds, sound, form)
  }
}
