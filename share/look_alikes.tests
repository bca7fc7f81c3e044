import ./word { read_sounds }

fn word_with(sounds: Str) -> Word {
  Word { id: sounds, meaning: "a word", sounds: read_sounds(sounds) else panic("not sounds") }
}

// `letters` is as in "ŋ=ng,ʔ=".
fn alphabet_of(letters: Str) -> List<Choice> {
  letters.split(',')
    .list()
    .map(it => Choice { sound: Text(it.cut('=').0), letters: Text(it.cut('=').1 else "") })
}

// Says why two words look alike, and gives nothing if they don't.
fn report(letters: Str, first: Str, second: Str) -> List<Cause> {
  (choices, words) = (alphabet_of(letters), [word_with(first), word_with(second)])
  if look_alikes(choices, words).is_empty() { [] } else { causes(choices, words) }
}

test "words look alike however their sounds divide" {
  expect report("ŋ=ng,n=n,g=g,a=a", "a ŋ a", "a n g a") == [:divided_differently]
  expect report("ts=ts,h=h,t=t,ʃ=sh", "ts h", "t ʃ") == [:divided_differently]
  expect report("e=e,ɛ=e,m=m", "m e", "m ɛ") == [:shared_letters]
  expect report("a=a,ʔ=", "ʔ a", each("a", "a ʔ")) == [:unwritten_sound]
  expect report("h=,ʔ=", "ʔ", "h h") == [:unwritten_sound]
  expect report("a=a", "a", "a") == [:same_sounds]
}

test "accents, capitals and order keep words apart" {
  expect report(each("e=e,ɛ=è", "e=é,ɛ=è", "e=e,ɛ=E"), "e", "ɛ").is_empty()
  expect report("a=a,n=n", "a n", "n a").is_empty()
}

test "nothing that a reader can't see keeps words apart" {
  for letters in [
    "x=\u{e9},y=e\u{301}",
    "x=e\u{323}\u{301},y=\u{e9}\u{323}",
    "x=e,y=e ",
    "x=e,y=e\u{200b}",
    "x=',y=\u{2019}",
    "x=\u{eb},y=\u{451}",
  ] {
    expect report("{letters},t=t", "x t", "y t") == [:shared_letters]
  }
}

test "an accent that stands for a sound of its own joins the letter before it" {
  expect report("a=a,H=\u{301},aː=\u{e1}", "a H", "aː") == [:divided_differently]
}

type Symbol = Int where 0 <= it <= 3
type Way = Int where 0 <= it <= 5

test "each pair that's spelled alike is reported once, and no other is" (
  ways: [Way; 4],
  drawn: List<(Symbol, Symbol)>,
) {
  letters = ways.map(way => Text(["", "n", "g", "ng", "\u{303}", "\u{f1}"][way]))
  choices = List.filled_by(4, i => Choice { sound: "{i}", letters: letters[i] })
  written = drawn.map(((a, b)) => unicode.nfc("{letters[a]}{letters[b]}"))
  groups = look_alikes(choices, drawn.map(((a, b)) => word_with("{a} {b}")))
  var pairs = 0
  for i in 0..drawn.size {
    for j in 0..i {
      expected = if written[i] == written[j] { 1 } else { 0 }
      expect groups.count(group => group.has(i) and group.has(j)) == expected
      pairs += expected
    }
  }

  expect count_pairs(groups) == pairs
}
