// Plain values that the tests in share/ and src/ both use.
import ./alphabet { Alphabet, Choice, Exception, Side }

// `letters` is as in "ŋ=ng,ʔ=".
pub fn choices_of(letters: Str) -> List<Choice> {
  letters.split(',').list().map(entry => {
    (sound, written) = entry.cut('=')
    Choice { sound: Text(sound), letters: Text(written else "") }
  })
}

pub fn alphabet_of(name: Str, letters: Str) -> Alphabet {
  Alphabet { name, choices: choices_of(letters) }
}

// Each side is as in "# e i", where # is the word's edge.
pub fn exception(letters: Str, after: Str = "", before: Str = "") -> Exception {
  Exception { id: 0, letters, left: side_of(after), right: side_of(before) }
}

fn side_of(names: Str) -> Side {
  sounds = names.split(' ').list().filter(it => it is not "" | "#")
  Side { has_edge: names.contains("#"), sounds: sounds.map(it => Text(it)) }
}

// Replaces a sound's exceptions, and gives each its own id.
pub fn with_exceptions(take alphabet: Alphabet, sound: Str, exceptions: [Exception]) -> Alphabet {
  at = position_of(sound, alphabet)
  alphabet.choices[at].exceptions =
    List.filled_by(exceptions.size, i => Exception { ..exceptions[i], id: 10 * at + i })
  alphabet
}

pub fn position_of(sound: Str, alphabet: Alphabet) -> Int {
  alphabet.choices.find_where(it => it.sound == sound) else panic("no such sound")
}

// Each has a letter and then its twins. This repeats `usual_twin` on purpose, from NOTES.md.
pub const twins: [Str] = [
  "'\u{2019}\u{2bc}\u{a78c}", "\u{2018}\u{2bb}", ":\u{a789}", "!\u{1c3}", "|\u{1c0}",
  "-\u{2010}\u{2011}", "\u{259}\u{1dd}\u{4d9}", "\u{25b}\u{3b5}\u{511}", "\u{269}\u{3b9}",
  "\u{e6}\u{4d5}", "\u{275}\u{4e9}", "\u{292}\u{4e1}", "g\u{261}", "o\u{3bf}\u{43e}", "a\u{430}",
  "c\u{441}", "e\u{435}", "h\u{4bb}", "i\u{456}", "j\u{458}", "p\u{440}", "q\u{51b}", "s\u{455}",
  "w\u{51d}", "x\u{445}", "y\u{443}", "A\u{391}\u{410}", "B\u{392}\u{412}", "C\u{421}",
  "E\u{395}\u{415}", "H\u{397}\u{41d}", "I\u{399}\u{406}\u{4c0}", "J\u{408}", "K\u{39a}\u{41a}",
  "M\u{39c}\u{41c}", "N\u{39d}", "O\u{39f}\u{41e}", "P\u{3a1}\u{420}", "Q\u{51a}", "S\u{405}",
  "T\u{3a4}\u{422}", "W\u{51c}", "X\u{3a7}\u{425}", "Y\u{3a5}\u{4ae}", "Z\u{396}", "\u{18f}\u{4d8}",
  "\u{190}\u{510}", "\u{c6}\u{4d4}", "\u{19f}\u{4e8}", "\u{110}\u{d0}\u{189}",
]

pub fn characters(text: Str) -> List<Text> { text.chars.map(char => "{char}") }
