// Decides which letters look the same, for tallies, fit and look-alikes. A text's `appearance` is
// called its *look*.
import unicode
import ./characters { is_accent_above, visible_part }

// Two texts have the same appearance if they differ only in how their accents are encoded, in
// invisible characters, in twins, in an i's hidden dot, or in the kind or number of their spaces.
pub fn appearance(text: Str) -> Text {
  var usual = ""
  for char in visible_part(unicode.nfd(text)).chars { usual.push_char(usual_twin(char)) }
  unicode.words(with_hidden_dots(unicode.nfd(usual))).join(" ")
}

// ## The dotless ı

// An accent above an i takes the place of its dot, so a dotless ı with that accent looks the same.
fn with_hidden_dots(text: Str) -> Text {
  if not text.contains("ı") { return text }

  var dotted = ""
  for letter in unicode.graphemes(text) {
    hides_dot = letter.contains("ı") and letter.chars.any(char => is_accent_above(char))
    if hides_dot { dotted.add(with_all_dots(letter)) } else { dotted.add(letter) }
  }

  dotted
}

// For comparing the parts of words that look the same as wholes. The accent that hides an i's dot
// may be in a later part, and no dot that shows can differ, so every ı counts as an i.
pub fn appearance_of_part(letters: Str) -> Text { with_all_dots(appearance(letters)) }

fn with_all_dots(text: Str) -> Text { text.replace("ı", "i") }

// ## Twins

// A reader can't tell these characters apart, and which one is typed depends on the keyboard.
table usual_twin(char: Char) -> Char {
  '\u{2019}' or '\u{2bc}' or '\u{a78c}' => '\''  // curly and modifier apostrophes, and saltillo
  '\u{2bb}'                             => '\u{2018}'  // okina
  '\u{a789}'                            => ':'  // the colon that marks a long vowel or a tone
  '\u{1c3}'                             => '!'  // a click
  '\u{1c0}'                             => '|'  // a click
  '\u{2010}' or '\u{2011}'              => '-'  // hyphens
  '\u{261}'                             => 'g'  // phonetic g
  '\u{d0}' or '\u{189}'                 => 'Đ'  // capital eth, and African D
  '\u{1dd}' or '\u{4d9}'                => 'ə'  // turned e, and Cyrillic schwa
  '\u{430}'                             => 'a'  // The rest are Greek and Cyrillic.
  '\u{441}'                             => 'c'
  '\u{435}'                             => 'e'
  '\u{4bb}'                             => 'h'
  '\u{456}'                             => 'i'
  '\u{458}'                             => 'j'
  '\u{3bf}' or '\u{43e}'                => 'o'
  '\u{440}'                             => 'p'
  '\u{51b}'                             => 'q'
  '\u{455}'                             => 's'
  '\u{51d}'                             => 'w'
  '\u{445}'                             => 'x'
  '\u{443}'                             => 'y'
  '\u{3b5}' or '\u{511}'                => 'ɛ'
  '\u{3b9}'                             => 'ɩ'
  '\u{4d5}'                             => 'æ'
  '\u{4e9}'                             => 'ɵ'
  '\u{4e1}'                             => 'ʒ'
  '\u{391}' or '\u{410}'                => 'A'
  '\u{392}' or '\u{412}'                => 'B'
  '\u{421}'                             => 'C'
  '\u{395}' or '\u{415}'                => 'E'
  '\u{397}' or '\u{41d}'                => 'H'
  '\u{399}' or '\u{406}' or '\u{4c0}'   => 'I'
  '\u{408}'                             => 'J'
  '\u{39a}' or '\u{41a}'                => 'K'
  '\u{39c}' or '\u{41c}'                => 'M'
  '\u{39d}'                             => 'N'
  '\u{39f}' or '\u{41e}'                => 'O'
  '\u{3a1}' or '\u{420}'                => 'P'
  '\u{51a}'                             => 'Q'
  '\u{405}'                             => 'S'
  '\u{3a4}' or '\u{422}'                => 'T'
  '\u{51c}'                             => 'W'
  '\u{3a7}' or '\u{425}'                => 'X'
  '\u{3a5}' or '\u{4ae}'                => 'Y'
  '\u{396}'                             => 'Z'
  '\u{4d8}'                             => 'Ə'
  '\u{510}'                             => 'Ɛ'
  '\u{4d4}'                             => 'Æ'
  '\u{4e8}'                             => 'Ɵ'
  else                                  => char
}
