// How well an alphabet fits what people wrote.
import ./alphabet { Choice, letters_for, spell }
import ./letters { Letters, counted_form }
import ./tally { Count, Results, Share, SoundTally, total }

// How many of the counted spellings were these letters.
pub fn support(counts: [Count], letters: Str) -> Share {
  wanted = counted_form(letters)
  Share { part: counts.first_where(it => it.letters == wanted)?.times else 0, whole: total(counts) }
}

// Of all the times that anyone wrote a sound, how many were as this alphabet would write it.
pub fn sound_fit(choices: [Choice], found: Results) -> Share {
  combined(found.sounds.map(it => support(it.counts, letters_for(choices, it.sound))))
}

// The same for whole words, wherever their writers divided the letters.
pub fn word_fit(choices: [Choice], found: Results) -> Share {
  combined(found.words.map(it => support(it.counts, spell(choices, it.word))))
}

fn combined(shares: [Share]) -> Share {
  Share { part: shares.sum(share => share.part), whole: shares.sum(share => share.whole) }
}

// Gives each sound its most common spelling, or its own symbol if nobody spelled it.
pub fn most_common(found: Results) -> List<Choice> {
  found.sounds.map(tally => Choice { sound: tally.sound, letters: favorite(tally) })
}

fn favorite(tally: SoundTally) -> Letters {
  Letters.of(tally.counts.first()?.letters else tally.sound) else ""
}
