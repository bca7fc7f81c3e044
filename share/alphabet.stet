// A candidate alphabet says how to write each sound, which may depend on its place in a word.
import unicode
import ./letters { Letters }
import ./round { Note, Title }
import ./word { Neighbors, Sound, Word, inventory }

pub const max_exceptions = 6

pub fn too_many_exceptions(sound: Str) -> Text {
  "/{sound}/ can have up to {max_exceptions} exceptions. Remove one to make room for another."
}

// The neighbors that an exception asks for on one side. If it names none, any will do.
pub data Side { has_edge: Bool = false, sounds: List<Sound> = [] }

// The id only lets the editor follow an exception as it's moved.
pub data Exception { key id: Int, letters: Letters, left: Side, right: Side }

// `letters` are the usual ones, for each place that no exception matches.
pub data Choice { key sound: Sound, letters: Letters, exceptions: List<Exception> = [] }

pub data Alphabet { name: Title, note: Note = "", choices: List<Choice> }

pub fn Alphabet.covers(self, words: [Word]) -> Bool {
  @choices.map(choice => choice.sound) == inventory(words)
}

// ## Which letters decide a place

pub fn Side.is_empty(self) -> Bool { not @has_edge and @sounds.is_empty() }

fn Side.allows(self, neighbor: Sound?) -> Bool {
  @is_empty() or if neighbor is some(sound) { @sounds.has(sound) } else { @has_edge }
}

pub fn Exception.has_side(self) -> Bool { not (@left.is_empty() and @right.is_empty()) }

// One with no side is still being written in the editor, so it matches nowhere.
pub fn Exception.matches(self, neighbors: Neighbors) -> Bool {
  @has_side() and @left.allows(neighbors.left) and @right.allows(neighbors.right)
}

// A sound's *ways* of being written are numbered in the order that they're tried: its exceptions,
// and then its usual letters. This gives the one that decides a place.
pub fn Choice.way_at(self, neighbors: Neighbors) -> Size {
  @exceptions.find_where(exception => exception.matches(neighbors)) else @usual_way()
}

pub fn Choice.usual_way(self) -> Size { @exceptions.size }

// Spaces around the letters aren't part of them, or a stray one could hide two words that look
// alike.
pub fn Choice.letters_of(self, way: Size) -> Text {
  unicode.trim(if way == @usual_way() { @letters } else { @exceptions[way].letters })
}

pub fn Choice.letters_at(self, neighbors: Neighbors) -> Text { @letters_of(@way_at(neighbors)) }

// ## Spelling a word

pub fn choice_for(choices: [Choice], sound: Str) -> read Choice {
  from choices

  choices.first_where(it => it.sound == sound) else panic("an alphabet has every sound")
}

// The letters for the sound at this position.
pub fn piece(choices: [Choice], word: Word, position: Size) -> Text {
  claim if choices.all_distinct(it => it.sound) {
    every it in choices {
      if word.sounds.get(position) == it.sound { is_written_as(it, word, position, result) }
    }
  }

  choice_for(choices, word.sounds[position]).letters_at(word.neighbors(position))
}

// The letters for each of the word's sounds in turn.
pub fn pieces(choices: [Choice], word: Word) -> List<Text> {
  claim result.size == word.sounds.size
    and every i in 0..result.size { result[i] == piece(choices, word, i) }

  List.filled_by(word.sounds.size, position => piece(choices, word, position))
}

pub fn spell(choices: [Choice], word: Word) -> Text { pieces(choices, word).join("") }

// The chart and the editor ask `way_at` which places an exception decides, and so whether it's
// used.
pub proof fn finds_deciding_way(choice: Choice, word: Word, position: Size) {
  require position < word.sounds.size
  claim every way in 0..choice.exceptions.size {
    (choice.way_at(word.neighbors(position)) == way) == decides(choice, way, word, position)
  }
}

// ## What the claims mean

// The first exception that applies gives the letters, and the usual ones are for where none does.
spec fn is_written_as(choice: Choice, word: Word, position: Size, letters: Str) -> Bool {
  every i, exception in choice.exceptions {
    if decides(choice, i, word, position) { letters == unicode.trim(exception.letters) }
  }
    and if every exception in choice.exceptions { not applies(exception, word, position) } {
      letters == unicode.trim(choice.letters)
    }
}

pub spec fn decides(choice: Choice, way: Int, word: Word, position: Size) -> Bool {
  0 <= way < choice.exceptions.size
    and applies(choice.exceptions[way], word, position)
    and every earlier in 0..way { not applies(choice.exceptions[earlier], word, position) }
}

// Whether it has a side, and every side that it has names the sound's immediate neighbor.
pub spec fn applies(exception: Exception, word: Word, position: Size) -> Bool {
  Exception { left, right, .. } = exception
  has_left = left.has_edge or left.sounds.size > 0
  has_right = right.has_edge or right.sounds.size > 0
  position < word.sounds.size
    and (has_left or has_right)
    and if has_left {
      if position == 0 { left.has_edge } else { left.sounds.has(word.sounds[position - 1]) }
    }
    and if has_right {
      if position == word.sounds.size - 1 {
        right.has_edge
      } else {
        right.sounds.has(word.sounds[position + 1])
      }
    }
}
