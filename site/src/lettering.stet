// How letters are drawn and typed, so that nobody takes them for sounds.
import unicode
import ./direction { direction }

// Text in the community's language, in its font and its direction. Any `children` are drawn in
// place of the plain letters.
pub view Written(letters: Str, children: view() = view() { {letters} }, ...span) {
  <span class="written" dir={direction(letters)} ...>children()</span>
}

// The same for a field, which has `letters` in it now.
pub view WrittenInput(letters: Str, ...input) {
  <input class="written" dir={direction(letters)} .../>
}

const no_letter = "no letter"

// What a control calls some letters, for a screen reader.
pub fn letters_label(letters: Str) -> Str {
  if letters.is_empty() { no_letter } else { letters }
}

// Shows some letters, or says that there are none. The chart's large ones have no background, and
// no dotted circle. A screen may have thousands of these, so they don't go through `Written`.
pub view Tile(letters: Str, is_large: Bool = false) {
  kind: Literal = if is_large { "letter" } else { "tile" }

  if letters.is_empty() {
    <span class="{kind} unwritten">{no_letter}</span>
  } else {
    circle = if not is_large and starts_with_accent(letters) { "◌" } else { "" }
    <span class="{kind} written" dir={direction(letters)}>"{circle}{letters}"</span>
  }
}

// Someone may write a tone or a vowel's length as just an accent, which needs something to sit on.
pub fn starts_with_accent(letters: Str) -> Bool {
  (accents, _) =
    unicode.split_prefix_where(letters, char => unicode.mark_category(char) is not none)
  not accents.is_empty()
}

// Marks letters that decide no place in the test words.
pub view NeverUsed() { <span class="badge">"Never used"</span> }
