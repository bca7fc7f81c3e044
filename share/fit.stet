// How well an alphabet fits what people wrote.
import ./alphabet { Choice, piece, spell }
import ./appearance { appearance }
import ./letters { Letters }
import ./places { Place }
import ./tally { Count, Results, Share, SoundTally, WordTally, tallied, total }

// How many of the counted spellings look the same as these letters.
pub fn support(counts: [Count], letters: Str) -> Share {
  claim result.part == tallied(counts, appearance(letters))
    and result.whole == counts.sum(it => it.times)

  // No alphabet is said to fit more spellings than there are.
  claim 0 <= result.part <= result.whole

  wanted = appearance(letters)
  Share { part: counts.first_where(it => it.look == wanted)?.times else 0, whole: total(counts) }
}

// Of all the times that anyone wrote a sound, how many were as this alphabet would write it there.
pub fn sound_fit(choices: [Choice], found: Results) -> Share {
  claim result.part
    == found.words.sum(it => range_list(0, it.by_sound.size).sum(i => fit_at(choices, it, i).part))
  claim result.whole
    == found.words.sum(it => it.by_sound.sum(counts => counts.sum(count => count.times)))
  claim 0 <= result.part <= result.whole

  combined(
    found.words.map(it => combined(List.filled_by(it.by_sound.size, i => fit_at(choices, it, i))))
  )
}

fn fit_at(choices: [Choice], tally: WordTally, position: Size) -> Share {
  claim if position < tally.by_sound.size {
    result == support(tally.by_sound[position], piece(choices, tally.word, position))
  }

  support(tally.by_sound[position], piece(choices, tally.word, position))
}

// The same for whole words, wherever their writers divided the letters.
pub fn word_fit(choices: [Choice], found: Results) -> Share {
  claim result.part == found.words.sum(it => support(it.counts, spell(choices, it.word)).part)
  claim result.whole == found.words.sum(it => it.counts.sum(count => count.times))
  claim 0 <= result.part <= result.whole

  combined(found.words.map(it => support(it.counts, spell(choices, it.word))))
}

// The same for just one sound, in these places.
pub fn fit_in(choice: Choice, places: [Place]) -> Share {
  combined(places.map(place => support(place.counts, choice.letters_at(place.neighbors))))
}

// Letters that look the same fit the same spellings, so it makes no difference which twin is used.
pub proof fn twins_fit_alike(counts: [Count], letters: Str, twin: Str) {
  claim if appearance(letters) == appearance(twin) {
    support(counts, letters) == support(counts, twin)
  }
}

fn combined(shares: [Share]) -> Share {
  Share { part: shares.sum(share => share.part), whole: shares.sum(share => share.whole) }
}

// Gives each sound its most common spelling that fits in a box, or else its own symbol.
pub fn most_common(found: Results) -> List<Choice> {
  found.sounds.map(tally => Choice { sound: tally.sound, letters: favorite(tally) })
}

fn favorite(tally: SoundTally) -> Letters {
  // A sound starts unwritten only if someone left it so, unless even its symbol can't go in a box.
  claim if result == "" and Letters.of(tally.sound) is not none {
    any count in tally.counts { count.letters == "" }
  }

  // Letters that fitted a speaker's box can be longer once they're normalized.
  for count in tally.counts {
    if Letters.of(count.letters) is some(letters) { return letters }
  }

  Letters.of(tally.sound) else ""
}
