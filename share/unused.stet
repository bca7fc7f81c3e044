// Proves that an exception which is never used makes no difference. Nothing calls this code.
import ./alphabet { Choice, decides, piece, pieces, spell }
import ./fit { sound_fit, word_fit }
import ./tally { Results }
import ./word { Word }

// Whether `fewer` is `choices` without one exception of the sound in this row.
spec fn lacks(fewer: [Choice], choices: [Choice], row: Size, way: Size) -> Bool {
  fewer.size == choices.size
    and row < choices.size
    and way < choices[row].exceptions.size
    and every i in 0..choices.size { i == row or identical(fewer[i], choices[i]) }
    and fewer[row].sound == choices[row].sound
    and fewer[row].letters == choices[row].letters
    and identical(
      fewer[row].exceptions[..],
      choices[row].exceptions[..way] + choices[row].exceptions[way + 1..],
    )
}

spec fn is_unused_in(word: Word, choice: Choice, way: Size) -> Bool {
  every i, sound in word.sounds { sound != choice.sound or not decides(choice, way, word, i) }
}

pub proof fn changes_nothing(
  choices: [Choice],
  fewer: [Choice],
  row: Size,
  way: Size,
  found: Results,
) {
  require choices.all_distinct(it => it.sound), lacks(fewer, choices, row, way)
  require every tally in found.words { is_unused_in(tally.word, choices[row], way) }
  require every tally in found.words {
    tally.by_sound.size == tally.word.sounds.size and is_covered(tally.word, choices)
  }

  claim every tally in found.words { are_alike_in(tally.word, choices, fewer) }

  // So the look-alikes are the same too, since those go by nothing but the words' spellings.
  claim every tally in found.words {
    if spell(fewer, tally.word) returns a and spell(choices, tally.word) returns b { a == b }
  }

  claim if sound_fit(fewer, found) returns a and sound_fit(choices, found) returns b { a == b }
  claim if word_fit(fewer, found) returns a and word_fit(choices, found) returns b { a == b }

  prove every tally in found.words { are_alike_in(tally.word, choices, fewer) } by {
    same_word(choices, fewer, row, way, tally.word)
  }

  prove every tally in found.words {
    if spell(fewer, tally.word) returns a and spell(choices, tally.word) returns b { a == b }
  } by {
    same_spelling(choices, fewer, tally.word)
  }

  same_sound_fit(choices, fewer, found)
  same_word_fit(choices, fewer, found)
}

spec fn are_alike_in(word: Word, choices: [Choice], fewer: [Choice]) -> Bool {
  every i in 0..word.sounds.size { piece(fewer, word, i) == piece(choices, word, i) }
}

proof fn same_sound_fit(choices: [Choice], fewer: [Choice], found: Results) {
  require every tally in found.words {
    tally.by_sound.size == tally.word.sounds.size and are_alike_in(tally.word, choices, fewer)
  }

  claim if sound_fit(fewer, found) returns a and sound_fit(choices, found) returns b { a == b }
}

proof fn same_word_fit(choices: [Choice], fewer: [Choice], found: Results) {
  require every tally in found.words {
    if spell(fewer, tally.word) returns a and spell(choices, tally.word) returns b { a == b }
  }

  claim if word_fit(fewer, found) returns a and word_fit(choices, found) returns b { a == b }
}

proof fn same_spelling(choices: [Choice], fewer: [Choice], word: Word) {
  require are_alike_in(word, choices, fewer)
  claim if spell(fewer, word) returns a and spell(choices, word) returns b { a == b }

  prove if pieces(fewer, word) returns a and pieces(choices, word) returns b { identical(a, b) }
}

// ## The steps

spec fn is_covered(word: Word, choices: [Choice]) -> Bool {
  every sound in word.sounds {
    any choice in choices { choice.sound == sound }
  }
}

proof fn same_word(choices: [Choice], fewer: [Choice], row: Size, way: Size, word: Word) {
  require choices.all_distinct(it => it.sound), lacks(fewer, choices, row, way)
  require is_unused_in(word, choices[row], way), is_covered(word, choices)
  claim are_alike_in(word, choices, fewer)

  prove every i in 0..word.sounds.size { piece(fewer, word, i) == piece(choices, word, i) } by {
    same_piece(choices, fewer, row, way, word, i)
  }
}

proof fn same_piece(choices: [Choice], fewer: [Choice], row: Size, way: Size, word: Word, i: Size) {
  require choices.all_distinct(it => it.sound), lacks(fewer, choices, row, way)
  require is_unused_in(word, choices[row], way), is_covered(word, choices), i < word.sounds.size
  claim piece(fewer, word, i) == piece(choices, word, i)

  if word.sounds[i] == choices[row].sound {
    before = choices[row].way_at(word.neighbors(i))
    prove before != way
    prove fewer[row].way_at(word.neighbors(i)) == if before < way { before } else { before - 1 }
  }
}
