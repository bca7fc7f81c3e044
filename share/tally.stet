// What a closed round found. The server counts it, and the page measures alphabets against it.
import ./appearance { appearance }
import ./word
import ./word { Sound, Word }

// One exact way of typing some letters.
pub data Form { key letters: Text, times: Size }

// A row of a tally, for all the forms whose `appearance` is `look`. It's shown as `letters`.
pub data Count { key look: Text, letters: Text, times: Size, forms: List<Form> }

pub data SoundTally { key sound: Sound, counts: List<Count> }

// `counts` is for the whole word, and `by_sound` has the counts for each of its sounds in turn.
pub data WordTally { word: Word, counts: List<Count>, by_sound: List<List<Count>> }

pub data Results { speakers: Int, sounds: List<SoundTally>, words: List<WordTally> }

pub fn Results.test_words(self) -> List<Word> { @words.map(it => it.word) }

// Counts together the texts that look the same, and puts the most common first.
pub fn tally(written: [Text]) -> List<Count> {
  claim every look: Text {
    tallied(result, look) == written.count(text => appearance(text) == look)
  }

  claim every form: Text {
    times_typed(result, form) == written.count(text => text == form)
  }

  // No keyboard can split a row.
  claim every i in 0..result.size {
    every j in 0..i {
      every a in result[i].forms {
        every b in result[j].forms { appearance(a.letters) != appearance(b.letters) }
      }
    }
  }

  claim is_tidy(result)
  claim result.sum(count => count.times) == written.size

  forms = count_forms(written)
  var counts = rows_of(forms)

  // Ties go by their letters, since the order of writing could show who wrote what.
  counts.sort_by(count => (-Int(count.times), count.letters[..]))
  proof same_figures(counts, forms)
  counts
}

// Puts each form in the row that it looks like, where they keep their order.
fn rows_of(forms: [Form]) -> List<Count> {
  proved require are_tidy(forms)
  claim are_rows_of(result, forms)
  claim result.all_distinct(count => count.look) and every count in result { is_row(count) }
  claim result.sum(count => count.times) == forms.sum(form => form.times)

  by_look = forms.group_by(form => appearance(form.letters))
  proof sum_by_groups(forms, form => appearance(form.letters), by_look, form => form.times)
  prove every _, group in by_look { are_tidy(group) }
  by_look.map((look, group) => row_of(look, group))
}

// A row with nothing visible has no letter, whichever invisible characters were typed.
fn row_of(look: Text, take forms: List<Form>) -> Count {
  letters = if look.is_empty() { "" } else { forms[0].letters }
  Count { look, letters, times: forms.sum(form => form.times), forms }
}

// Counts how often each text was written, in the same order as a tally's rows.
fn count_forms(written: [Text]) -> List<Form> {
  claim every form in result { form.times == written.count(text => text == form.letters) }
  claim every letters: Text {
    times_in(result, letters) == written.count(text => text == letters)
  }

  claim every look: Text {
    looking_like(result, look).sum(form => form.times)
      == written.count(text => appearance(text) == look)
  }

  claim are_tidy(result)
  claim result.sum(form => form.times) == written.size

  var times = Map<Text, Size>()
  for done, text in written {
    invariant every letters: Text {
      (times.get(letters) else 0) == written[..done].count(it => it == letters)
    }

    invariant every look: Text {
      times.entry_list().sum(it => if appearance(it.key) == look { Int(it.value) } else { 0 })
        == written[..done].count(it => appearance(it) == look)
    }

    invariant every _, n in times { n > 0 }
    invariant times.values().sum() == done

    times.get_or_insert(text, 0) += 1
  }

  var forms = times.map((letters, n) => Form { letters, times: n })
  forms.sort_by(form => (-Int(form.times), form.letters[..]))
  forms
}

// Makes one tally from the rows of several, as if their spellings had been counted together.
pub fn pooled(rows: [Count]) -> List<Count> {
  rows
    .group_by(row => row.look)
    .map((look, alike) => row_of(look, pooled_forms(alike.flat_map(row => row.forms))))
    .sorted_by(count => (-Int(count.times), count.letters[..]))
}

fn pooled_forms(forms: [Form]) -> List<Form> {
  forms
    .group_by(form => form.letters)
    .map((letters, same) => Form { letters, times: same.sum(form => form.times) })
    .sorted_by(form => (-Int(form.times), form.letters[..]))
}

pub fn total(counts: [Count]) -> Int { counts.sum(count => Int(count.times)) }

// The spellings that were written most often. There's more than one if they tie.
pub fn favorites(counts: [Count]) -> List<Count> {
  counts.filter(count => count.times == counts.first()?.times)
}

// So many out of so many.
pub data Share { part: Int, whole: Int }

// This is rounded to the nearest, except that 100 always means all and 0 always means none.
pub fn Share.percent(self) -> Int {
  claim 0 <= result <= 100
  claim if 0 <= @part <= @whole and @whole > 0 {
    (result == 100) == (@part == @whole) and (result == 0) == (@part == 0)
  }

  claim if 0 <= @part <= @whole and @whole > 0 { (100 * @part - result * @whole).abs() < @whole }
  claim if 1 < result < 99 { (200 * @part - 2 * result * @whole).abs() <= @whole }

  if @part <= 0 { return 0 }
  if @part >= @whole { return 100 }
  ((200 * @part + @whole) / (2 * @whole)).clamp(1, 99)
}

// How many of the spellings were the most common one.
pub fn agreement(counts: [Count]) -> Share {
  Share { part: counts.first()?.times else 0, whole: total(counts) }
}

// ## What the claims mean

// The figure that a tally shows for spellings with this appearance.
pub spec fn tallied(counts: [Count], look: Str) -> Int {
  counts.first_where(count => count.look == look)?.times else 0
}

// The figure that a tally shows for just this form, in the row that it looks like.
pub spec fn times_typed(counts: [Count], form: Text) -> Int {
  row = counts.first_where(count => count.look == appearance(form)) else return 0
  times_in(row.forms, form)
}

spec fn times_in(forms: [Form], letters: Str) -> Int {
  forms.first_where(form => form.letters == letters)?.times else 0
}

// Whether a tally has just one row for each appearance, with the most common first.
pub spec fn is_tidy(counts: [Count]) -> Bool {
  counts.all_distinct(count => count.look)
    and every count in counts { is_row(count) }
    and every i in 1..counts.size {
      goes_before(counts[i - 1].times, counts[i - 1].letters, counts[i].times, counts[i].letters)
    }
}

// Whether a row's forms all look the same and add up to its count, and it shows the most common.
spec fn is_row(count: Count) -> Bool {
  are_tidy(count.forms)
    and every form in count.forms { appearance(form.letters) == count.look }
    and count.times == count.forms.sum(form => form.times)
    and count.forms.size > 0
    and count.letters == if count.look == "" { "" } else { count.forms[0].letters }
}

// Whether these list only what was typed, each form just once, and the most common first.
spec fn are_tidy(forms: [Form]) -> Bool {
  forms.all_distinct(form => form.letters)
    and every form in forms { form.times > 0 }
    and every i in 0..forms.size {
      every j in 0..i {
        goes_before(forms[j].times, forms[j].letters, forms[i].times, forms[i].letters)
      }
    }
}

// The more common goes first, and a tie goes by Unicode's order.
spec fn goes_before(times: Int, letters: Str, next_times: Int, next_letters: Str) -> Bool {
  times > next_times or (times == next_times and letters <= next_letters)
}

spec fn looking_like(forms: [Form], look: Str) -> [Form] {
  forms.filter(form => appearance(form.letters) == look)
}

// Whether each form has a row, which has just the forms that look like it.
spec fn are_rows_of(counts: [Count], forms: [Form]) -> Bool {
  every count in counts { identical(count.forms, looking_like(forms, count.look)) }
    and every form in forms {
      any count in counts { count.look == appearance(form.letters) }
    }
}

// Putting forms in rows changes none of their counts.
proof fn same_figures(counts: [Count], forms: [Form]) {
  require are_rows_of(counts, forms), are_tidy(forms), every count in counts { is_row(count) }
  claim every look: Text {
    tallied(counts, look) == looking_like(forms, look).sum(form => form.times)
  }

  claim every form: Text { times_typed(counts, form) == times_in(forms, form) }
}

// ## Tests

expect tally(["ng", "ŋ", "n", "ŋ"]).map(it => "{it.letters} {it.times}") == ["ŋ 2", "n 1", "ng 1"]

type FormIndex = Int where 0 <= it <= 6

const sample_forms: [Str] = ["", "\u{200b}", "'", "\u{2019}", "\u{2bc}", "h", "\u{2018}"]

test "pooling tallies is the same as tallying all their spellings" (drawn: List<List<FormIndex>>) {
  written = drawn.map(part => part.map(it => Text(sample_forms[it])))
  expect pooled(written.flat_map(part => tally(part))) == tally(written.flatten())
}

// A search of the counts for each spelling would take minutes.
test "a sound is tallied quickly, even if 100 people never wrote it the same way twice" {
  set_time_limit(30s)
  written = List.filled_by(100 * word.max_words * word.max_sounds, n => "{n}")
  expect tally(written).size == written.size
}

test "a percentage is rounded, but never to all or nothing" {
  for (part, whole, percent) in [
    (0, 0, 0), (0, 7, 0), (1, 999, 1), (1, 3, 33), (2, 3, 67), (998, 999, 99), (7, 7, 100),
  ] {
    expect Share { part, whole }.percent() == percent
  }
}
