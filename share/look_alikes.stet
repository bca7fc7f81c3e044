// Finds the words that an alphabet would spell alike. Whole words are compared, so it makes no
// difference where their sounds divide.
import ./alphabet { Choice, spell }
import ./appearance { appearance }
import ./word { Word }

// The positions of two or more words that look the same.
pub type Group = List<Size>

pub fn look_alikes(choices: [Choice], words: [Word]) -> List<Group> {
  // Two words that are spelled the same are never missed, whatever `appearance` does.
  claim every i in 0..words.size {
    every j in 0..i {
      if spell(choices, words[i]) == spell(choices, words[j]) { are_grouped(result, i, j) }
    }
  }

  // A pair is reported exactly when it looks the same.
  claim every i in 0..words.size {
    every j in 0..i {
      are_grouped(result, i, j)
        == (appearance(spell(choices, words[i])) == appearance(spell(choices, words[j])))
    }
  }

  // A set has two or more of the words, and no word is listed twice.
  claim are_separate(result, words.size)

  group_equals(words.map(word => appearance(spell(choices, word))))
}

spec fn are_grouped(groups: [Group], i: Size, j: Size) -> Bool {
  any group in groups { group.has(i) and group.has(j) }
}

spec fn are_separate(groups: [Group], word_count: Int) -> Bool {
  every g, group in groups {
    group.size >= 2 and group.all_distinct(it => it) and every position in group {
      position < word_count and every h in 0..g { not groups[h].has(position) }
    }
  }
}

fn group_equals(texts: [Text]) -> List<Group> {
  claim are_separate(result, texts.size)
  claim every i in 0..texts.size {
    every j in 0..i { are_grouped(result, i, j) == (texts[i] == texts[j]) }
  }

  var groups = List<Group>()
  for at, text in texts {
    invariant are_separate(groups, texts.size)
    invariant every group in groups {
      any first in 0..at { is_group_of(group, texts, texts[first]) }
    }

    invariant every j in 0..at {
      every i in j + 1..texts.size {
        if texts[i] == texts[j] { are_grouped(groups, i, j) }
      }
    }

    if texts[..at].has(text) { continue }
    group = positions_of(texts, text)
    if group.size > 1 { groups.push(group) }
  }

  groups
}

spec fn is_group_of(group: [Size], texts: [Text], wanted: Str) -> Bool {
  every i in 0..texts.size { group.has(i) == (texts[i] == wanted) }
}

fn positions_of(texts: [Text], wanted: Str) -> Group {
  claim is_group_of(result, texts, wanted)
  claim result.all_distinct(it => it) and every position in result { position < texts.size }

  var positions = List<Size>()
  for at, text in texts {
    invariant positions.all_distinct(it => it) and every position in positions { position < at }
    invariant every i in 0..texts.size { positions.has(i) == (i < at and texts[i] == wanted) }

    if text == wanted { positions.push(at) }
  }

  positions
}

pub fn count_pairs(groups: [Group]) -> Int {
  groups.sum(group => group.size * (group.size - 1) / 2)
}
