// The rows of a tally, and the forms that each counts together.
import widgets/menus
import ../../share/tally { Count }
import ./lettering { Tile, letters_label }

pub view CountRow(counts: [Count]) {
  <span class="count-row">
    for count in counts {
      <span class.with-forms={count.forms.size > 1}>
        <Tile letters={count.letters}/>
        <span class="muted">" ×{count.times} "</span>
        if count.forms.size > 1 {
          <Forms count={count}/>
          " "
        }
      </span>
    }
    if counts.is_empty() { <span class="muted">"Nobody spelled this."</span> }
  </span>
}

// A button that shows the ways in which a row was typed. Only their code points tell them apart.
pub view Forms(count: Count) {
  live name = "{count.forms.size} forms of {letters_label(count.letters)}"

  <menus.Popover class="link forms" aria-label={@name} popup_label={@name}>
    view label() { "{count.forms.size} forms" }
    <p class="muted">"These look the same, so they're counted together."</p>
    <ul class="form-list">
      for form in count.forms {
        <li>
          <Tile letters={if count.look.is_empty() { "" } else { form.letters }}/>
          <span class="code-points">" {code_points(form.letters)} "</span>
          <span>"×{form.times}"</span>
        </li>
      }
    </ul>
  </menus.Popover>
}

fn code_points(letters: Str) -> Text {
  if letters.is_empty() { return "nothing typed" }
  letters.chars.map(char => "U+{Int(char).hex(4).upper_ascii()}").join(" ")
}

expect code_points("'\u{2bc}\u{e0100}") == "U+0027 U+02BC U+E0100"
