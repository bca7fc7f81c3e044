// Copying an alphabet to another round, which may have other sounds.
import ./alphabet { Choice, Exception, Side }
import ./fit { most_common }
import ./tally { Results }
import ./word { Sound, Word, inventory }

// The sounds of these words that the original has no letters for, in the order of their symbols.
pub fn lacking(original: [Choice], words: [Word]) -> List<Sound> {
  inventory(words).filter(sound => not original.any(choice => choice.sound == sound))
}

// The original's choices, for the round that has these results. A sound that it lacks starts as in
// a new alphabet.
pub fn copied_to(original: [Choice], found: Results) -> List<Choice> {
  sounds = Set.of(found.sounds.map(tally => tally.sound))
  most_common(found).map(fresh => {
    kept = original.first_where(choice => choice.sound == fresh.sound) else return copy fresh
    choice_within(kept, sounds)
  })
}

// An exception may name only its round's sounds.
fn choice_within(choice: Choice, sounds: Set<Sound>) -> Choice {
  Choice { ..choice, exceptions: choice.exceptions.filter_map(it => exception_within(it, sounds)) }
}

fn exception_within(exception: Exception, sounds: Set<Sound>) -> Exception? {
  left = try side_within(exception.left, sounds)
  right = try side_within(exception.right, sounds)
  Exception { ..exception, left, right }
}

// Returns none if no neighbor could match the side now. Left empty, it would match them all.
fn side_within(side: Side, sounds: Set<Sound>) -> Side? {
  kept = Side { ..side, sounds: side.sounds.filter(sound => sounds.has(sound)) }
  if kept.is_empty() and not side.is_empty() { none } else { kept }
}
