// Which words look alike, and why.
import unicode
import ./causes { Cause, causes }
import ./helpers { characters, choices_of, exception, twins }
import ./word { read_sounds }

fn word_with(sounds: Str) -> Word {
  Word { id: sounds, meaning: "a word", sounds: read_sounds(sounds) else panic("not sounds") }
}

// Says why two words look alike, and gives nothing if they don't.
fn report(letters: Str, first: Str, second: Str) -> List<Cause> {
  (choices, words) = (choices_of(letters), [word_with(first), word_with(second)])
  if look_alikes(choices, words).is_empty() { [] } else { causes(choices, words) }
}

test "words look alike however their sounds divide" {
  expect report("ŋ=ng,n=n,g=g,a=a", "a ŋ a", "a n g a") == [:divided_differently]
  expect report("ts=ts,h=h,t=t,ʃ=sh", "ts h", "t ʃ") == [:divided_differently]
  expect report("e=e,ɛ=e,m=m", "m e", "m ɛ") == [:shared_letters]
  expect report("a=a,ʔ=", "ʔ a", each("a", "a ʔ")) == [:unwritten_sound]
  expect report("h=,ʔ=", "ʔ", "h h") == [:unwritten_sound]
  expect report("a=a", "a", "a") == [:same_sounds]
}

test "accents, capitals and order keep words apart" {
  expect report(each("e=e,ɛ=è", "e=é,ɛ=è", "e=e,ɛ=E"), "e", "ɛ").is_empty()
  expect report("a=a,n=n", "a n", "n a").is_empty()
}

test "nothing that a reader can't see keeps words apart" {
  for letters in [
    "x=\u{e9},y=e\u{301}",
    "x=e\u{323}\u{301},y=\u{e9}\u{323}",
    "x=e,y=e ",
    "x=e,y=e\u{200b}",
    "x=',y=\u{2019}",
    "x=\u{eb},y=\u{451}",
  ] {
    expect report("{letters},t=t", "x t", "y t") == [:shared_letters]
  }
}

test "capitals, a tone on a dotless i, and spaces don't hide words that look identical" {
  letters = each(
    "x=A,y=\u{410}",
    "x=s,y=\u{455}",
    "x=a:,y=a\u{a789}",
    "x=\u{ed},y=\u{131}\u{301}",
    "x=n g,y=n\u{a0}g",
    "x=e,y=e \u{200e}",
  )
  expect report("{letters},t=t", "t x", "t y") == [:shared_letters]
}

test "a letter looks like each of its twins, with or without an accent" {
  for family in twins.map(it => characters(it)) {
    for i in 0..family.size {
      for j in 0..i {
        for accent in ["", "\u{301}", "\u{308}"] {
          (first, second) = (unicode.nfc("{family[i]}{accent}"), unicode.nfc("{family[j]}{accent}"))
          expect report("x={first},y={second},t=t", "t x t", "t y t") == [:shared_letters]
        }
      }
    }
  }
}

test "the ordinary letters and the extra keys all look different, with or without an accent" {
  letters = characters("abcdefghijklmnopqrstuvwxyzABCDEFGHIJKLMNOPQRSTUVWXYZ'-:ŋɲʃʒʔɛɔəɨ")
  accents = characters("{accents_above}{accents_below}")
  forms = letters + letters.flat_map(letter => accents.map(accent => "{letter}{accent}"))
  choices = List.filled_by(forms.size, i => Choice { sound: "{i}", letters: forms[i] })
  expect look_alikes(choices, choices.map(choice => word_with(choice.sound))).is_empty()
}

test "an invisible character doesn't keep words apart, even between two accents" {
  invisible = each("\u{ad}", "\u{34f}", "\u{200b}", "\u{200c}", "\u{200d}", "\u{2060}", "\u{feff}")
  expect report("x=ng,y=n{invisible}g", "x", "y") == [:shared_letters]
  expect report("x=e\u{323}\u{301},y=e\u{301}{invisible}\u{323}", "x", "y") == [:shared_letters]
}

const accents_above = "\u{301}\u{300}\u{302}\u{30c}\u{303}\u{308}\u{304}"
const accents_below = "\u{331}\u{323}\u{328}"

test "an i looks like a dotless one just when an accent takes the place of its dot" {
  for above in characters(accents_above) + [""] {
    for below in characters(accents_below) + [""] {
      letters = "x=i{below},y=\u{131}{below},H={above},a=a\u{301}"
      expect report(letters, "x H a", "y H a").is_empty() == above.is_empty()
    }
  }
}

test "any run of spaces looks like one, and like none at the end of a word" {
  for code in 0x20..=0x3000 {
    space = Char.of(code) else continue
    if not space.is_space() or unicode.category(space) is :control { continue }
    expect report("x=n g,y=n{space}{space}g", "x", "y") == [:shared_letters]
    expect report("x=n,y=n{space}\u{200e}", "x", "y") == [:shared_letters]
    expect report("x=ng,y=n{space}g", "x", "y").is_empty()
  }
}

test "an accent that stands for a sound of its own joins the letter before it" {
  expect report("a=a,H=\u{301},aː=\u{e1}", "a H", "aː") == [:divided_differently]
}

type Symbol = Int where 0 <= it <= 3
type LettersIndex = Int where 0 <= it <= 5

test "each pair that's spelled alike is reported once, and no other is" (
  chosen: [LettersIndex; 4],
  drawn: List<(Symbol, Symbol)>,
) {
  letters = chosen.map(it => Text(["", "n", "g", "ng", "\u{303}", "\u{f1}"][it]))
  choices = List.filled_by(4, i => Choice { sound: "{i}", letters: letters[i] })
  written = drawn.map(((a, b)) => unicode.nfc("{letters[a]}{letters[b]}"))
  groups = look_alikes(choices, drawn.map(((a, b)) => word_with("{a} {b}")))
  var pairs = 0
  for i in 0..drawn.size {
    for j in 0..i {
      expected = if written[i] == written[j] { 1 } else { 0 }
      expect groups.count(group => group.has(i) and group.has(j)) == expected
      pairs += expected
    }
  }

  expect count_pairs(groups) == pairs
}

// Two sounds whose letters in `tonal` look the same. The last two need the tone /T/ after them.
table Letter | one: Str | other: Str {
  plain      | "o"      | "ɔ"
  twin       | "o"      | "ʊ"
  encoded    | "é"      | "ɛ"
  dotless    | "i"      | "ɯ"
}

table Silence | sounds: Str {
  nothing     | ""
  high        | "H"
  low         | "L"
  falling     | "H L"
  invisible   | "Z"
}

const tonal =
  "o=o,ɔ=o,ʊ=\u{43e},é=\u{e9},ɛ=e\u{301},i=i,ɯ=ı,T=\u{1dc4},H=,L= ,Z=\u{200b},ŋ=ng,n=n,g=g"

// One letter of a pair of words, and the unwritten sounds that follow it in each.
data Step { letter: Letter, is_same_sound: Bool, after: Silence, other_after: Silence? }
type Steps = List<Step> where it.size <= 3

test "a pair's reasons are just the ways in which its words were made to differ" (
  start: (Silence, Silence),
  steps: Steps,
  is_divided: Bool,
) {
  var one: Text = "{start.0.sounds} ŋ"
  var other: Text = "{start.1.sounds} {if is_divided { "n g" } else { "ŋ" }}"
  for Step { letter, is_same_sound, after, other_after } in steps {
    tone = if letter is :dotless { "T" } else { "" }
    one.add(" {letter.one} {after.sounds} {tone}")
    other.add(" {if is_same_sound { letter.one } else { letter.other }}")
    other.add(" {(other_after else after).sounds} {tone}")
  }

  var reasons = List<Cause>()
  if steps.any(step => not step.is_same_sound) { reasons.push(:shared_letters) }
  if start.0 != start.1 or steps.any(step => (step.other_after else step.after) != step.after) {
    reasons.push(:unwritten_sound)
  }

  if reasons.is_empty() { reasons = [:same_sounds] }
  if is_divided { reasons = [:divided_differently] }
  expect report(tonal, one, other) == reasons and report(tonal, other, one) == reasons
}

test "three words have the reasons of each of their pairs, and no other" {
  words = ["ŋ o H", "ŋ o L", "n g ɔ"].map(sounds => word_with(sounds))
  expect causes(choices_of(tonal), words) == [:unwritten_sound, :divided_differently]
}

test "a sound counts as unwritten just where an exception leaves it out" {
  at_start = exception("", after: "#")
  choices = choices_of("a=a,q=',h=") + [Choice { sound: "ʔ", letters: "'", exceptions: [at_start] }]
  expect causes(choices, [word_with("ʔ a ʔ"), word_with("h a ʔ")]) == [:unwritten_sound]
  expect causes(choices, [word_with("ʔ a ʔ"), word_with("ʔ a q")]) == [:shared_letters]
}
