// Buttons for the letters and accents that an ordinary keyboard lacks.
import browser
import unicode
import ./lettering { Written }

// Each of these goes on the letter before it.
table Accent | mark: Str | title: Str {
  acute      | "\u{301}" | "an acute accent"
  grave      | "\u{300}" | "a grave accent"
  circumflex | "\u{302}" | "a circumflex"
  caron      | "\u{30c}" | "a caron"
  tilde      | "\u{303}" | "a tilde"
  diaeresis  | "\u{308}" | "two dots"
  macron     | "\u{304}" | "a line above"
  line_below | "\u{331}" | "a line below"
  dot_below  | "\u{323}" | "a dot below"
  ogonek     | "\u{328}" | "a hook below"
}

pub const phonetic_keys = "ŋ ɲ ʃ ʒ ʔ ɾ ɣ β θ ð ɬ ɓ ɗ ɛ ɔ ə ɨ ɪ ʊ æ ː ʰ ʷ ʲ"

// `letters` has spaces between its keys. They type in the input whose id is `field_id`.
pub view Keys(letters: Str, field_id: Str) {
  // A press leaves the focus in the field, so that a phone's keyboard stays up.
  <div class="keys" role="group" aria-label="Extra letters and accents" on.mousedown.prevent={}>
    <div>
      for i, letter in unicode.words(letters).map(it => Text(it)) key i {
        <button type="button" aria-label="Type {letter}" on.click={await insert(field_id, letter)}>
          <Written letters={letter}/>
        </button>
      }
    </div>
    <div>
      for accent in Accent.all {
        <button
          type="button"
          aria-label="Add {accent.title}"
          data-tip="Add {accent.title}"
          on.click={await insert(field_id, accent.mark, replaces: false)}
        >
          <Written letters="◌{accent.mark}"/>
        </button>
      }
    </div>
  </div>
}

// Tab would reach the keys by way of every later box, and they'd then type in the last.
pub fn focus_first_key() {
  first = document.query_selector(".keys button")?.as<HTMLElement>() else return
  first.focus()
}

pub const keyboard_advice = "Without a mouse, press ↓ in a box to reach the extra letters."

// Types at the caret, as the keyboard would. An accent goes on the selected letter, and doesn't
// replace it.
fn insert(field_id: Str, text: Str, replaces: Bool = true) {
  field = document.get_element_by_id(field_id)?.as<HTMLInputElement>() else return
  end = field.selection_end else 0
  start = if replaces { field.selection_start else 0 } else { end }
  field.set_range_text(text, start, end, :end)
  _ = await field.dispatch_event(Event("input", bubbles: true))
  field.focus()
}
