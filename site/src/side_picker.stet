// A field for one side of an exception, which offers the word's edge and the round's sounds.
import page
import unicode
import widgets/combobox { MultiSelect, Option }
import ../../share/alphabet { Side }
import ../../share/word { Sound, replace_delimiters }

// Each sound's value has slashes, so none can be taken for this.
const edge_value = "edge"

pub view SidePicker(label: Str, of: Str, edge: Str, sounds: [Sound], side: Side, on.change: Side) {
  var id = page.uuid()
  var typed = ""
  live at_edge = Option { value: edge_value, label: edge }
  live chosen = (if side.has_edge { [@at_edge] } else { [] }) + side.sounds.map(option_for)

  // The alphabet's draft keeps the side, and a half-typed search isn't worth keeping.
  <div class="side-picker" data-never-store="">
    <label for="side-{@id}">{label}</label>
    <MultiSelect
      id="side-{@id}"
      aria-label="{label} of {of}"
      placeholder={if side.is_empty() { "anything" }}
      autocapitalize="off"
      no_options="This round has no such sound."
      chosen={@chosen}
      options={matching([@at_edge] + sounds.map(option_for), @typed)}
      on.search={@typed = value}
      on.change={on.change(side_of(value, sounds))}
    />
  </div>
}

fn option_for(sound: Sound) -> Option { Option { value: "/{sound}/", label: "/{sound}/" } }

fn side_of(chosen: [Option], sounds: [Sound]) -> Side {
  Side {
    has_edge: chosen.any(option => option.value == edge_value),
    sounds: chosen.filter_map(option => sounds.first_where(sound => option_for(sound) == option)),
  }
}

// The sound with just that symbol goes first, so that "e" doesn't lead to "the end".
fn matching(take options: List<Option>, typed: Str) -> List<Option> {
  wanted = unicode.nfc(unicode.trim(replace_delimiters(typed, "")))

  // An older word's symbols may have brackets of their own.
  options.retain(option => replace_delimiters(option.label, "").contains(wanted))
  options.sort_by(option => option.label != "/{wanted}/")
  options
}

fn offered(symbols: [Sound], typed: Str) -> List<Text> {
  matching(symbols.map(option_for), typed).map(option => option.label)
}

test "a sound is found between slashes or square brackets" {
  typed = "{each("", "/", "[", " [ ")}e{each("", "/", "]")}"
  expect offered(["a", "eː", "e"], typed) == ["/e/", "/eː/"]
}

test "a sound that was saved with a bracket is still found by its symbol" {
  symbol: Sound = each("[tʃ", "a]", "k[w]")
  expect offered(["e", copy symbol], symbol) == ["/{symbol}/"]
}
