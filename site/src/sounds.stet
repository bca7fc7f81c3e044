// How sounds and letters are drawn, so that nobody takes one for the other.
import unicode
import ../../share/tally { Count }
import ./keys

pub view SoundRow(sounds: [Text]) {
  <span class="sound-row">
    for i, sound in sounds key i { <span class="sound">{sound}</span> }
  </span>
}

// A box for the letters of one sound. It stops a phone from capitalizing or correcting them.
pub view LetterBox(...input) {
  <input
    class="letter-box written"
    autocomplete="off"
    autocapitalize="off"
    autocorrect="off"
    spellcheck="false"
    on.keydown.down.prevent={keys.focus_first_key()}
    ...
  />
}

pub view Tile(letters: Str) {
  if letters.is_empty() {
    <span class="tile unwritten">"no letter"</span>
  } else if starts_with_accent(letters) {
    <span class="tile written">"◌{letters}"</span>
  } else {
    <span class="tile written">{letters}</span>
  }
}

// Someone may write a tone or a vowel's length as just an accent, which needs something to sit on.
fn starts_with_accent(letters: Str) -> Bool {
  (accents, _) =
    unicode.split_prefix_where(letters, char => unicode.mark_category(char) is not none)
  not accents.is_empty()
}

pub view CountRow(counts: [Count]) {
  <span class="count-row">
    for count in counts {
      <span><Tile letters={count.letters}/><span class="muted">" ×{count.times} "</span></span>
    }
    if counts.is_empty() { <span class="muted">"Nobody spelled this."</span> }
  </span>
}
