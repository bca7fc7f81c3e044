// Finds the words that an alphabet would spell alike. Whole words are compared, so it makes no
// difference where their sounds divide.
import unicode
import ./alphabet { Choice, pieces, spell }
import ./word { Sound, Word }

// The positions of two or more words that look the same.
pub type Group = List<Size>

pub fn look_alikes(choices: [Choice], words: [Word]) -> List<Group> {
  // Two words that are spelled the same are never missed, whatever `appearance` does.
  claim every i in 0..words.size {
    every j in 0..i {
      if spell(choices, words[i]) == spell(choices, words[j]) { are_grouped(result, i, j) }
    }
  }

  // A pair is reported exactly when it looks the same.
  claim every i in 0..words.size {
    every j in 0..i {
      are_grouped(result, i, j)
        == (appearance(spell(choices, words[i])) == appearance(spell(choices, words[j])))
    }
  }

  // A set has two or more of the words, and no word is listed twice.
  claim are_separate(result, words.size)

  group_equals(words.map(word => appearance(spell(choices, word))))
}

spec fn are_grouped(groups: [Group], i: Size, j: Size) -> Bool {
  any group in groups { group.has(i) and group.has(j) }
}

spec fn are_separate(groups: [Group], word_count: Int) -> Bool {
  every g, group in groups {
    group.size >= 2 and group.all_distinct(it => it) and every position in group {
      position < word_count and every h in 0..g { not groups[h].has(position) }
    }
  }
}

fn group_equals(texts: [Text]) -> List<Group> {
  claim are_separate(result, texts.size)
  claim every i in 0..texts.size {
    every j in 0..i { are_grouped(result, i, j) == (texts[i] == texts[j]) }
  }

  var groups = List<Group>()
  for at, text in texts {
    invariant are_separate(groups, texts.size)
    invariant every group in groups {
      any first in 0..at { is_group_of(group, texts, texts[first]) }
    }

    invariant every j in 0..at {
      every i in j + 1..texts.size {
        if texts[i] == texts[j] { are_grouped(groups, i, j) }
      }
    }

    if texts[..at].has(text) { continue }
    group = positions_of(texts, text)
    if group.size > 1 { groups.push(group) }
  }

  groups
}

spec fn is_group_of(group: [Size], texts: [Text], wanted: Str) -> Bool {
  every i in 0..texts.size { group.has(i) == (texts[i] == wanted) }
}

fn positions_of(texts: [Text], wanted: Str) -> Group {
  claim is_group_of(result, texts, wanted)
  claim result.all_distinct(it => it) and every position in result { position < texts.size }

  var positions = List<Size>()
  for at, text in texts {
    invariant positions.all_distinct(it => it) and every position in positions { position < at }
    invariant every i in 0..texts.size { positions.has(i) == (i < at and texts[i] == wanted) }

    if text == wanted { positions.push(at) }
  }

  positions
}

pub fn count_pairs(groups: [Group]) -> Int {
  groups.sum(group => group.size * (group.size - 1) / 2)
}

// Two texts have the same appearance if they differ only in how their accents are encoded, in
// invisible characters, in twins, in an i's hidden dot, or in the kind or number of their spaces.
pub fn appearance(text: Str) -> Text {
  var visible = ""
  for char in unicode.nfd(text).chars {
    if not unicode.is_default_ignorable(char) { visible.push_char(usual_twin(char)) }
  }

  unicode.words(with_usual_i(unicode.nfd(visible))).join(" ")
}

// An accent above an i takes the place of its dot, so a dotless ı with that accent looks the same.
fn with_usual_i(text: Str) -> Text {
  var usual = ""
  for letter in unicode.graphemes(text) {
    hides_dot = letter.contains("ı") and letter.chars.any(char => is_accent_above(char))
    if hides_dot { usual.add(letter.replace("ı", "i")) } else { usual.add(letter) }
  }

  usual
}

// The library doesn't say where a mark sits, but normalizing sorts marks by that. One that's above
// its letter ties with an acute, and goes after a dot below.
fn is_accent_above(char: Char) -> Bool {
  between_acutes: Text = "\u{301}{char}\u{301}"
  unicode.nfd(between_acutes) == between_acutes and unicode.nfd("{char}\u{323}") != "{char}\u{323}"
}

// A reader can't tell these characters apart, and which one is typed depends on the keyboard.
table usual_twin(char: Char) -> Char {
  '\u{2019}' or '\u{2bc}' or '\u{a78c}' => '\''  // curly and modifier apostrophes, and saltillo
  '\u{2bb}'                             => '\u{2018}'  // okina
  '\u{a789}'                            => ':'  // the colon that marks a long vowel or a tone
  '\u{1c3}'                             => '!'  // a click
  '\u{1c0}'                             => '|'  // a click
  '\u{2010}' or '\u{2011}'              => '-'  // hyphens
  '\u{261}'                             => 'g'  // phonetic g
  '\u{d0}' or '\u{189}'                 => 'Đ'  // capital eth, and African D
  '\u{1dd}' or '\u{4d9}'                => 'ə'  // turned e, and Cyrillic schwa
  '\u{430}'                             => 'a'  // The rest are Greek and Cyrillic.
  '\u{441}'                             => 'c'
  '\u{435}'                             => 'e'
  '\u{4bb}'                             => 'h'
  '\u{456}'                             => 'i'
  '\u{458}'                             => 'j'
  '\u{3bf}' or '\u{43e}'                => 'o'
  '\u{440}'                             => 'p'
  '\u{51b}'                             => 'q'
  '\u{455}'                             => 's'
  '\u{51d}'                             => 'w'
  '\u{445}'                             => 'x'
  '\u{443}'                             => 'y'
  '\u{3b5}' or '\u{511}'                => 'ɛ'
  '\u{3b9}'                             => 'ɩ'
  '\u{4d5}'                             => 'æ'
  '\u{4e9}'                             => 'ɵ'
  '\u{4e1}'                             => 'ʒ'
  '\u{391}' or '\u{410}'                => 'A'
  '\u{392}' or '\u{412}'                => 'B'
  '\u{421}'                             => 'C'
  '\u{395}' or '\u{415}'                => 'E'
  '\u{397}' or '\u{41d}'                => 'H'
  '\u{399}' or '\u{406}' or '\u{4c0}'   => 'I'
  '\u{408}'                             => 'J'
  '\u{39a}' or '\u{41a}'                => 'K'
  '\u{39c}' or '\u{41c}'                => 'M'
  '\u{39d}'                             => 'N'
  '\u{39f}' or '\u{41e}'                => 'O'
  '\u{3a1}' or '\u{420}'                => 'P'
  '\u{51a}'                             => 'Q'
  '\u{405}'                             => 'S'
  '\u{3a4}' or '\u{422}'                => 'T'
  '\u{51c}'                             => 'W'
  '\u{3a7}' or '\u{425}'                => 'X'
  '\u{3a5}' or '\u{4ae}'                => 'Y'
  '\u{396}'                             => 'Z'
  '\u{4d8}'                             => 'Ə'
  '\u{510}'                             => 'Ɛ'
  '\u{4d4}'                             => 'Æ'
  '\u{4e8}'                             => 'Ɵ'
  else                                  => char
}

// ## Why they look alike

pub type Cause = same_sounds | shared_letters | unwritten_sound | divided_differently

// Each cause that applies to some pair of these words, which all look the same.
pub fn causes(choices: [Choice], words: [Word]) -> List<Cause> {
  divided = words.map(word => divide(choices, word))
  var found = Set<Cause>()
  for i, one in divided {
    for j, other in divided[..i] {
      if words[i].sounds == words[j].sounds {
        found.add(:same_sounds)
      } else if one.looks != other.looks {
        found.add(:divided_differently)
      } else {
        if one.written != other.written { found.add(:shared_letters) }
        if one.unwritten != other.unwritten { found.add(:unwritten_sound) }
      }
    }
  }

  Cause.all.filter(cause => found.has(cause))
}

// How a word's letters divide among its sounds. `looks` has the letters for each of `written`, and
// each of `unwritten` comes after that many written sounds.
data Division {
  looks: List<Text> = [],
  written: List<Sound> = [],
  unwritten: List<(Size, Sound)> = [],
}

fn divide(choices: [Choice], word: Word) -> Division {
  var division = Division {}
  for position, letters in pieces(choices, word) {
    // The accent that hides an i's dot may be a later sound's. The whole words look the same, so
    // no dot that shows can differ.
    look = appearance(letters).replace("ı", "i")
    if look.is_empty() {
      division.unwritten.push((division.written.size, word.sounds[position]))
    } else {
      division.looks.push(look)
      division.written.push(word.sounds[position])
    }
  }

  division
}
