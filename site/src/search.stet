// The search on Words. It finds a test word if each word of the search is somewhere in its meaning,
// its sounds or the forms in which people typed it. Case, accents and encoding are ignored.
import browser
import text_search
import unicode
import ../../share/characters { is_sorted_mark }
import ../../share/tally { WordTally }
import ./direction { direction }

// A data table always does its own searching, and draws its own box. That search ignores case and
// accents, and finds 1.5 by 1,5, but it depends on encoding. This helper makes up for that.
pub helper word_search(tallies: [WordTally], typed: Text) {
  live texts = tallies.map(tally => searched_text(tally))
  live folded = @texts.map(text => Folded(text))
  live box_direction = direction(typed)

  // What the table has to search for each test word. That's its own text, and then each word of the
  // search that it has in any encoding, just as that was typed.
  pub live table_texts: List<Text> = if typed.is_empty() {
    @texts
  } else {
    wanted = unicode.words(typed).map(word => (word, Folded(word)))
    List.filled_by(@texts.size, i => {
      "{@texts[i]} {wanted.filter(it => @folded[i].contains(it.1)).map(it => it.0).join(" ")}"
    })
  }

  // The table's toolbar passes no attributes on to its box.
  task turn_box {
    restart on @box_direction

    document.query_selector("input[type=search]")?.set_attribute("dir", @box_direction)
  }
}

fn searched_text(tally: WordTally) -> Text {
  forms = tally.counts.flat_map(count => count.forms.map(form => form.letters))
  "{tally.word.meaning} {tally.word.sounds.join("")} {forms.join(" ")}"
}

// ## Finding text in any encoding

// A text without its case and accents, in each encoding that a search compares.
data Folded { encodings: List<Text> }

// Taking letters apart lets a search find part of one, such as the start of a Korean syllable.
// They're kept whole too, since with a second accent, folding can take й for и.
fn Folded.new(text: Str) -> Folded {
  (apart, whole) = (text_search.fold(unicode.nfd(text)), text_search.fold(unicode.nfc(text)))
  Folded { encodings: if apart == whole { [apart] } else { [apart, whole] } }
}

fn Folded.contains(self, wanted: Folded) -> Bool {
  @encodings.any(text => wanted.encodings.any(part => contains_despite_sorting(text, part)))
}

// Normalizing sorts the marks on a letter. So if `part` has just some of its first or last letter's
// marks, the others may now come between.
fn contains_despite_sorting(text: Str, part: Str) -> Bool {
  (first_marks, rest) = unicode.split_prefix_where(part, char => is_sorted_mark(char))
  (middle, last_marks) = unicode.split_suffix_where(rest, char => is_sorted_mark(char))
  if middle == part { return text.contains(part) }
  if not has_each_character(text, part) { return false }

  // The space adds the text's end, which is where its last marks are found.
  for (at, _) in unicode.char_indices("{text} ") {
    after = text[at..].strip_prefix(middle) else continue
    (_, marks_before) = unicode.split_suffix_where(text[..at], char => is_sorted_mark(char))
    (marks_after, _) = unicode.split_prefix_where(after, char => is_sorted_mark(char))
    if has_each_character(marks_before, first_marks)
        and has_each_character(marks_after, last_marks) {
      return true
    }
  }

  false
}

fn has_each_character(text: Str, wanted: Str) -> Bool {
  wanted.chars.all(char => text.contains("{char}"))
}

// ## Tests

type Pick = Int where 0 <= it <= 9
type Picks = List<Pick> where it.size <= 4

// Letters that normalizing joins or splits, and marks that it sorts.
const samples: [Str] = [
  "\u{91c}", "\u{95b}", "\u{928}", "\u{93c}", "\u{94d}", "\u{951}", "\u{93f}", "\u{d558}",
  "\u{11ab}", "\u{301}",
]

fn text_of(picks: Picks) -> Text { picks.map(pick => samples[pick]).join("") }

test "whatever is typed within a text is found in it" (before: Picks, part: Picks, after: Picks) {
  text: Text = "{text_of(before)}{text_of(part)}{text_of(after)}"
  expect Folded(text).contains(Folded(text_of(part)))
}

expect Folded("\u{95b}").contains(Folded("\u{93c}"))

test "a search can't skip a vowel sign, or a mark between its letters" {
  text = Folded("\u{95b}\u{94d}\u{92f}\u{93f}\u{902}")
  expect text.contains(Folded(each("\u{91c}\u{94d}", "\u{93c}\u{92f}", "\u{94d}")))
  skipping = each("\u{91c}\u{94d}\u{92f}", "\u{92f}\u{902}", "\u{92f}\u{94d}", "\u{93c}\u{91c}")
  expect not text.contains(Folded(skipping))
}
