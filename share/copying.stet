// Copying an alphabet to another round, which may have other sounds. copying_proofs.stet says what
// these claims mean, and proves that the warning agrees with the copy.
import ./alphabet { Choice, Exception, Side }
import ./copying_proofs {
  are_in, are_losses, has_sound, keeps_letters, lists_sounds_of, names_each_loss, names_losses,
  names_only, starts_others_afresh, writes_shared_sounds_alike,
}
import ./fit { most_common }
import ./tally { Results }
import ./word { Sound, Word, inventory }

// The sounds of these words that the original has no letters for, in the order of their symbols.
pub fn lacking(original: [Choice], words: [Word]) -> List<Sound> {
  claim every sound: Sound {
    result.has(sound)
      == (not has_sound(original, sound) and any word in words { word.sounds.has(sound) })
  }

  inventory(words).filter(sound => not original.any(choice => choice.sound == sound))
}

// The original's choices, for the round that has these results. A sound that it lacks starts as in
// a new alphabet.
pub fn copied_to(original: [Choice], found: Results) -> List<Choice> {
  claim lists_sounds_of(result, found)
  claim writes_shared_sounds_alike(result, original, found)
  claim starts_others_afresh(result, original, found)

  // The server would refuse an exception that named a sound which the round lacks.
  claim every choice in result {
    every it in choice.exceptions {
      are_in(it.left.sounds, found) and are_in(it.right.sounds, found)
    }
  }

  sounds = Set.of(found.sounds.map(tally => tally.sound))
  most_common(found).map(fresh => {
    kept = original.first_where(choice => choice.sound == fresh.sound) else return copy fresh
    choice_within(kept, sounds)
  })
}

// An exception that a copy doesn't keep whole. `kept` is what's left of it, if anything is.
pub data Loss { sound: Sound, exception: Exception, kept: Exception? }

// What a copy to the round that has these words would lose from the sounds that both rounds have.
// They go in the order of their symbols, and then in their own.
pub fn losses(original: [Choice], words: [Word]) -> List<Loss> {
  claim are_losses(result, original, words)
  claim names_each_loss(result, original, words)

  listed = inventory(words)
  sounds = Set.of(listed)
  var lost = List<Loss>()
  for done, sound in listed {
    invariant if original.all_distinct(choice => choice.sound) {
      every choice in original {
        if listed[..done].has(choice.sound) {
          names_losses(lost, choice.sound, choice.exceptions, sounds)
        }
      }
    }

    choice = original.first_where(it => it.sound == sound) else continue
    lost.append(losses_in(choice, sounds))
  }

  lost
}

fn losses_in(choice: Choice, sounds: Set<Sound>) -> List<Loss> {
  claim names_losses(result, choice.sound, choice.exceptions, sounds)

  choice.exceptions
    .map(exception => Loss {
      sound: choice.sound,
      exception,
      kept: exception_within(exception, sounds),
    })
    .filter(loss => loss.kept != loss.exception)
}

// An exception may name only its round's sounds.
pub fn choice_within(choice: Choice, sounds: Set<Sound>) -> Choice {
  claim result.sound == choice.sound
  claim every it in result.exceptions { names_only(it, sounds) }
  claim every it in choice.exceptions {
    if exception_within(it, sounds) is some(kept) { result.exceptions.has(kept) }
  }

  claim keeps_letters(result, choice, sounds)

  proof copying_proofs.first_matches_are_kept(choice.exceptions, sounds)
  Choice { ..choice, exceptions: choice.exceptions.filter_map(it => exception_within(it, sounds)) }
}

pub fn exception_within(exception: Exception, sounds: Set<Sound>) -> Exception? {
  claim (result == exception) == names_only(exception, sounds)

  left = try side_within(exception.left, sounds)
  right = try side_within(exception.right, sounds)
  Exception { ..exception, left, right }
}

// Returns none if no neighbor could match the side now. Left empty, it would match them all.
fn side_within(side: Side, sounds: Set<Sound>) -> Side? {
  kept = Side { ..side, sounds: side.sounds.filter(sound => sounds.has(sound)) }
  if kept.is_empty() and not side.is_empty() { none } else { kept }
}
