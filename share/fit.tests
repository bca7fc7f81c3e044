import ./tally { tally }
import ./word { Word }

type VowelIndex = Int where 0 <= it <= 3

const vowels: [Str] = ["", "e", "E", "\u{e9}"]

fn word_of_just(tally: SoundTally) -> WordTally {
  word = Word { id: tally.sound, meaning: "a word", sounds: [tally.sound] }
  WordTally { word, counts: tally.counts, by_sound: [tally.counts] }
}

test "fit is a plain count of matches, and no alphabet beats the most common letters" (
  for_e: List<VowelIndex>,
  for_i: List<VowelIndex>,
  e: VowelIndex,
  i: VowelIndex,
) {
  sounds: List<SoundTally> = [
    SoundTally { sound: "e", counts: tally(for_e.map(it => Text(vowels[it]))) },
    SoundTally { sound: "i", counts: tally(for_i.map(it => Text(vowels[it]))) },
  ]
  found = Results { speakers: 1, sounds, words: sounds.map(it => word_of_just(it)) }
  choices = [Choice { sound: "e", letters: vowels[e] }, Choice { sound: "i", letters: vowels[i] }]
  matches = for_e.count(it => it == e) + for_i.count(it => it == i)
  expect sound_fit(choices, found) == Share { part: matches, whole: for_e.size + for_i.size }
  expect sound_fit(most_common(found), found).part >= matches
}

test "a new alphabet breaks a tie by Unicode's order, and keeps the symbol of an unspelled sound" {
  sounds: List<SoundTally> = [
    SoundTally { sound: "ŋ", counts: tally(["ŋ", "ng", "n", "ng", "ŋ"]) },
    SoundTally { sound: "ʔ", counts: tally(["'", "", "h"]) },
    SoundTally { sound: "aː", counts: [] },
  ]
  found = Results { speakers: 5, sounds, words: [] }
  expect most_common(found).map(choice => choice.letters) == ["ng", "", "aː"]
}

type LengthIndex = Int where 0 <= it <= 3

// The last two are too long for a box.
const lengths: [Int] = [0, 12, 13, 36]

test "a new alphabet starts with the most common letters that fit in a box, or else the symbol" (
  drawn: List<LengthIndex>,
) {
  counts = tally(drawn.map(it => "q".repeat(lengths[it])))
  found = Results { speakers: 1, sounds: [SoundTally { sound: "k", counts }], words: [] }
  (blank, full) = (drawn.count(it => it == 0), drawn.count(it => it == 1))
  expected = if full > blank { "q".repeat(12) } else if blank > 0 { "" } else { "k" }
  expect most_common(found).map(choice => choice.letters) == [expected]
}
