// Finds the words that an alphabet would spell alike. Whole words are compared, so it makes no
// difference where their sounds divide.
import unicode
import ./alphabet { Choice, pieces, spell }
import ./word { Word }

// The positions of two or more words that look the same.
pub type Group = List<Size>

pub fn look_alikes(choices: [Choice], words: [Word]) -> List<Group> {
  // Two words that are spelled the same are never missed, whatever `appearance` does.
  claim every i in 0..words.size {
    every j in 0..i {
      if spell(choices, words[i]) == spell(choices, words[j]) { are_grouped(result, i, j) }
    }
  }

  // A pair is reported exactly when it looks the same.
  claim every i in 0..words.size {
    every j in 0..i {
      are_grouped(result, i, j)
        == (appearance(spell(choices, words[i])) == appearance(spell(choices, words[j])))
    }
  }

  // A set has two or more of the words, and no word is listed twice.
  claim are_separate(result, words.size)

  group_equals(words.map(word => appearance(spell(choices, word))))
}

spec fn are_grouped(groups: [Group], i: Size, j: Size) -> Bool {
  any group in groups { group.has(i) and group.has(j) }
}

spec fn are_separate(groups: [Group], word_count: Int) -> Bool {
  every g, group in groups {
    group.size >= 2 and group.all_distinct(it => it) and every position in group {
      position < word_count and every h in 0..g { not groups[h].has(position) }
    }
  }
}

fn group_equals(texts: [Text]) -> List<Group> {
  claim are_separate(result, texts.size)
  claim every i in 0..texts.size {
    every j in 0..i { are_grouped(result, i, j) == (texts[i] == texts[j]) }
  }

  var groups = List<Group>()
  for at, text in texts {
    invariant are_separate(groups, texts.size)
    invariant every group in groups {
      any first in 0..at { is_group_of(group, texts, texts[first]) }
    }

    invariant every j in 0..at {
      every i in j + 1..texts.size {
        if texts[i] == texts[j] { are_grouped(groups, i, j) }
      }
    }

    if texts[..at].has(text) { continue }
    group = positions_of(texts, text)
    if group.size > 1 { groups.push(group) }
  }

  groups
}

spec fn is_group_of(group: [Size], texts: [Text], wanted: Str) -> Bool {
  every i in 0..texts.size { group.has(i) == (texts[i] == wanted) }
}

fn positions_of(texts: [Text], wanted: Str) -> Group {
  claim is_group_of(result, texts, wanted)
  claim result.all_distinct(it => it) and every position in result { position < texts.size }

  var positions = List<Size>()
  for at, text in texts {
    invariant positions.all_distinct(it => it) and every position in positions { position < at }
    invariant every i in 0..texts.size { positions.has(i) == (i < at and texts[i] == wanted) }

    if text == wanted { positions.push(at) }
  }

  positions
}

pub fn count_pairs(groups: [Group]) -> Int {
  groups.sum(group => group.size * (group.size - 1) / 2)
}

// Two texts have the same appearance if they differ only in how their accents are encoded, in
// invisible characters, or in twins.
fn appearance(text: Str) -> Text {
  var visible = ""
  for char in unicode.nfd(text).chars {
    if not unicode.is_default_ignorable(char) { visible.push_char(usual_twin(char)) }
  }

  unicode.nfd(visible)
}

// A reader can't tell these characters apart, and which one is typed depends on the keyboard.
table usual_twin(char: Char) -> Char {
  '\u{2019}' or '\u{2bc}' or '\u{a78c}' => '\''  // curly and modifier apostrophes, and saltillo
  '\u{1dd}' or '\u{4d9}'                => '\u{259}'  // turned e, and Cyrillic schwa
  '\u{3b5}'                             => '\u{25b}'  // Greek epsilon
  '\u{261}'                             => 'g'  // phonetic g
  '\u{3bf}' or '\u{43e}'                => 'o'  // Greek and Cyrillic
  '\u{430}'                             => 'a'  // The rest are Cyrillic.
  '\u{441}'                             => 'c'
  '\u{435}'                             => 'e'
  '\u{456}'                             => 'i'
  '\u{458}'                             => 'j'
  '\u{440}'                             => 'p'
  '\u{445}'                             => 'x'
  '\u{443}'                             => 'y'
  else                                  => char
}

// ## Why they look alike

pub type Cause = same_sounds | shared_letters | unwritten_sound | divided_differently

// Each cause that applies to some pair of these words, which all look the same.
pub fn causes(choices: [Choice], words: [Word]) -> List<Cause> {
  divided = words.map(word => pieces(choices, word).map(piece => appearance(piece)))
  var found = Set<Cause>()
  for i in 0..words.size {
    for j in 0..i {
      sound_alike = words[i].sounds == words[j].sounds
      found.add(if sound_alike { :same_sounds } else { cause_in(divided[i], divided[j]) })
    }
  }

  Cause.all.filter(cause => found.has(cause))
}

fn cause_in(first: [Text], second: [Text]) -> Cause {
  if first == second { return :shared_letters }
  if first.filter(piece => piece != "") == second.filter(piece => piece != "") {
    return :unwritten_sound
  }

  :divided_differently
}
