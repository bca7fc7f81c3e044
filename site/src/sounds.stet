// How sounds and letters are drawn, so that nobody takes one for the other.
import editing { Draft }
import unicode
import widgets/menus
import ../../share/letters { Letters }
import ../../share/tally { Count }
import ./direction { direction }
import ./keys

pub view SoundRow(sounds: [Text]) {
  <span class="sound-row">
    for i, sound in sounds key i { <span class="sound">{sound}</span> }
  </span>
}

// A box for the letters of one sound. It stops a phone from capitalizing or correcting them.
pub view LetterBox(edit letters: Draft<Letters>, ...input) {
  <input
    class="letter-box written"
    dir={direction(@letters.text())}
    value={edit @letters}
    autocomplete="off"
    autocapitalize="off"
    autocorrect="off"
    spellcheck="false"
    on.keydown.down.prevent={keys.focus_first_key()}
    ...
  />
}

pub view Tile(letters: Str) {
  if letters.is_empty() {
    <span class="tile unwritten">"no letter"</span>
  } else if starts_with_accent(letters) {
    <span class="tile written" dir={direction(letters)}>"◌{letters}"</span>
  } else {
    <span class="tile written" dir={direction(letters)}>{letters}</span>
  }
}

// Someone may write a tone or a vowel's length as just an accent, which needs something to sit on.
pub fn starts_with_accent(letters: Str) -> Bool {
  (accents, _) =
    unicode.split_prefix_where(letters, char => unicode.mark_category(char) is not none)
  not accents.is_empty()
}

// Marks letters that decide no place in the test words.
pub view NeverUsed() { <span class="badge">"Never used"</span> }

pub view CountRow(counts: [Count]) {
  <span class="count-row">
    for count in counts {
      <span class.with-forms={count.forms.size > 1}>
        <Tile letters={count.letters}/>
        <span class="muted">" ×{count.times} "</span>
        if count.forms.size > 1 {
          <Forms count={count}/>
          " "
        }
      </span>
    }
    if counts.is_empty() { <span class="muted">"Nobody spelled this."</span> }
  </span>
}

// A button that shows the ways in which a row was typed. Only their code points tell them apart.
pub view Forms(count: Count) {
  live name = "{count.forms.size} forms of {if count.letters.is_empty() { "no letter" } else { count.letters }}"

  <menus.Popover class="link forms" aria-label={@name} popup_label={@name}>
    view label() { "{count.forms.size} forms" }
    <p class="muted">"These look the same, so they're counted together."</p>
    <ul class="form-list">
      for form in count.forms {
        <li>
          <Tile letters={if count.look.is_empty() { "" } else { form.letters }}/>
          <span class="code-points">" {code_points(form.letters)} "</span>
          <span>"×{form.times}"</span>
        </li>
      }
    </ul>
  </menus.Popover>
}

fn code_points(letters: Str) -> Text {
  if letters.is_empty() { return "nothing typed" }
  letters.chars.map(char => "U+{Int(char).hex(4).upper_ascii()}").join(" ")
}

expect code_points("'\u{2bc}\u{e0100}") == "U+0027 U+02BC U+E0100"
