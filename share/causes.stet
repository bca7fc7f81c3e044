// Says why some words look alike in an alphabet.
import ./alphabet { Choice, pieces }
import ./appearance { appearance_of_part }
import ./word { Sound, Word }

pub type Cause = same_sounds | shared_letters | unwritten_sound | divided_differently

// Each cause that applies to some pair of these words, which all look the same.
pub fn causes(choices: [Choice], words: [Word]) -> List<Cause> {
  divided = words.map(word => divide(choices, word))
  var found = Set<Cause>()
  for i, one in divided {
    for j, other in divided[..i] {
      if words[i].sounds == words[j].sounds {
        found.add(:same_sounds)
      } else if one.looks != other.looks {
        found.add(:divided_differently)
      } else {
        if one.written != other.written { found.add(:shared_letters) }
        if one.unwritten != other.unwritten { found.add(:unwritten_sound) }
      }
    }
  }

  Cause.all.filter(cause => found.has(cause))
}

// How a word's letters divide among its sounds. `looks` has the letters for each of `written`, and
// each of `unwritten` comes after that many written sounds.
data Division {
  looks: List<Text> = [],
  written: List<Sound> = [],
  unwritten: List<(Size, Sound)> = [],
}

fn divide(choices: [Choice], word: Word) -> Division {
  var division = Division {}
  for position, letters in pieces(choices, word) {
    look = appearance_of_part(letters)
    if look.is_empty() {
      division.unwritten.push((division.written.size, word.sounds[position]))
    } else {
      division.looks.push(look)
      division.written.push(word.sounds[position])
    }
  }

  division
}
