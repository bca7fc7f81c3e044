// A candidate alphabet says how to write each sound.
import unicode
import ./letters { Letters }
import ./round { Note, Title }
import ./word { Sound, Word, inventory }

pub data Choice { key sound: Sound, letters: Letters }

pub data Alphabet { name: Title, note: Note = "", choices: List<Choice> }

pub fn Alphabet.covers(self, words: [Word]) -> Bool {
  @choices.map(choice => choice.sound) == inventory(words)
}

// Spaces around a choice aren't part of it, or a stray one could hide two words that look alike.
pub fn letters_for(choices: [Choice], sound: Str) -> Text {
  claim if choices.all_distinct(it => it.sound) {
    every it in choices {
      if it.sound == sound { result == unicode.trim(it.letters) }
    }
  }

  choice = choices.first_where(it => it.sound == sound) else panic("an alphabet has every sound")
  unicode.trim(choice.letters)
}

// The letters for each of the word's sounds in turn.
pub fn pieces(choices: [Choice], word: Word) -> List<Text> {
  word.sounds.map(sound => letters_for(choices, sound))
}

pub fn spell(choices: [Choice], word: Word) -> Text { pieces(choices, word).join("") }
