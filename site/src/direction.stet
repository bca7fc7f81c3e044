// Which way letters read. The views in lettering.stet have this as their `dir`.
import unicode

// `dir="auto"` won't do, since it goes by the first letter, and takes ʼ for a left-to-right one.
pub fn direction(letters: Str) -> Literal {
  if letters.chars.any(char => is_right_to_left_letter(char)) { "rtl" } else { "ltr" }
}

// Unicode keeps these ranges for right-to-left scripts, including any that it adds later.
fn is_right_to_left_letter(char: Char) -> Bool {
  char is '\u{590}'..='\u{8ff}' | '\u{fb1d}'..='\u{fdff}' | '\u{fe70}'..='\u{feff}'
      | '\u{10800}'..='\u{10fff}' | '\u{1e800}'..='\u{1efff}'
    and unicode.is_letter(char)
}

// Marks, digits and punctuation aren't letters, whichever script they're from.
expect direction(each("", "'", "\u{2bc}ab", "a\u{5f3}", "\u{200f}a", "\u{64e}", "\u{661}")) == "ltr"

const right_to_left_scripts = """
  adlam arabic avestan chorasmian cypriot elymaic garay hanifi_rohingya hatran hebrew
  imperial_aramaic inscriptional_pahlavi inscriptional_parthian kharoshthi lydian mandaic manichaean
  mende_kikakui meroitic_cursive meroitic_hieroglyphs nabataean nko old_hungarian old_north_arabian
  old_sogdian old_south_arabian old_turkic old_uyghur palmyrene phoenician psalter_pahlavi samaritan
  sidetic sogdian syriac thaana yezidi
  """

test "a letter reads from the right just if its script does" {
  scripts = Set.of(unicode.words(right_to_left_scripts).map(name => Text(name)))
  for code in 0..0x20000 {
    char = Char.of(code) else continue
    if not unicode.is_letter(char) { continue }

    // Several of those scripts share the tatweel, which stretches a join.
    is_turned = scripts.has(unicode.script(char).name) or char == '\u{640}'
    expect (direction("\u{2bc}{char}'") == "rtl") == is_turned
  }
}
