// Copying an alphabet to another round, which may have other sounds.
import ./alphabet { Choice, Exception, Side, piece }
import ./fit { most_common }
import ./tally { Results }
import ./word { Neighbors, Sound, Word, inventory }

// The sounds of these words that the original has no letters for, in the order of their symbols.
pub fn lacking(original: [Choice], words: [Word]) -> List<Sound> {
  claim every sound: Sound {
    result.has(sound)
      == (not has_sound(original, sound) and any word in words { word.sounds.has(sound) })
  }

  inventory(words).filter(sound => not original.any(choice => choice.sound == sound))
}

// The original's choices, for the round that has these results. A sound that it lacks starts as in
// a new alphabet.
pub fn copied_to(original: [Choice], found: Results) -> List<Choice> {
  claim result.size == found.sounds.size
    and every i, tally in found.sounds { result[i].sound == tally.sound }

  // A sound that both rounds have is written as the original would, wherever it is in a test word.
  claim every tally in found.words {
    if are_in(tally.word.sounds, found) {
      every i, sound in tally.word.sounds {
        if has_sound(original, sound) {
          piece(result, tally.word, i) == piece(original, tally.word, i)
        }
      }
    }
  }

  // Any other starts as in a new alphabet.
  claim every i, choice in result {
    if not has_sound(original, choice.sound) { choice == most_common(found)[i] }
  }

  // No exception names a sound that the round lacks, for which the server would refuse the copy.
  claim every choice in result {
    every it in choice.exceptions {
      are_in(it.left.sounds, found) and are_in(it.right.sounds, found)
    }
  }

  sounds = Set.of(found.sounds.map(tally => tally.sound))
  most_common(found).map(fresh => {
    kept = original.first_where(choice => choice.sound == fresh.sound) else return copy fresh
    choice_within(kept, sounds)
  })
}

// An exception that a copy doesn't keep whole. `kept` is what's left of it, if anything is.
pub data Loss { sound: Sound, exception: Exception, kept: Exception? }

// What a copy to the round that has these words would lose from the sounds that both rounds have.
// They go in the order of their symbols, and then in their own.
pub fn losses(original: [Choice], words: [Word]) -> List<Loss> {
  spec known = Set.of(inventory(words))
  claim every loss in result {
    known.has(loss.sound)
      and has_exception(original, loss.sound, loss.exception)
      and not names_only(loss.exception, known)
      and loss.kept == exception_within(loss.exception, known)
  }

  claim if original.all_distinct(choice => choice.sound) {
    every choice in original {
      if known.has(choice.sound) { names_losses(result, choice.sound, choice.exceptions, known) }
    }
  }

  listed = inventory(words)
  sounds = Set.of(listed)
  var lost = List<Loss>()
  for done, sound in listed {
    invariant if original.all_distinct(choice => choice.sound) {
      every choice in original {
        if listed[..done].has(choice.sound) {
          names_losses(lost, choice.sound, choice.exceptions, sounds)
        }
      }
    }

    choice = original.first_where(it => it.sound == sound) else continue
    lost.append(losses_in(choice, sounds))
  }

  lost
}

fn losses_in(choice: Choice, sounds: Set<Sound>) -> List<Loss> {
  claim names_losses(result, choice.sound, choice.exceptions, sounds)

  choice.exceptions
    .map(exception => Loss {
      sound: choice.sound,
      exception,
      kept: exception_within(exception, sounds),
    })
    .filter(loss => loss.kept != loss.exception)
}

// The warning agrees with the copy that's then made. It's worked out from the round's words, and
// the copy from its tallies, which list the same sounds.
pub proof fn warns_of_each_loss(original: [Choice], words: [Word], found: Results) {
  require original.all_distinct(choice => choice.sound)
  require Set.of(found.sounds.map(tally => tally.sound)) == Set.of(inventory(words))

  // An exception of a shared sound is named exactly when the copy doesn't have it as it was.
  claim every before in original {
    every after in copied_to(original, found) {
      if before.sound == after.sound {
        every it in before.exceptions {
          after.exceptions.has(it) != is_named(losses(original, words), before.sound, it)
        }
      }
    }
  }

  // Nothing else is named, and the copy has whatever is said to be left.
  claim every loss in losses(original, words) {
    has_exception(original, loss.sound, loss.exception)
      and has_sound(copied_to(original, found), loss.sound)
      and if loss.kept is some(kept) { has_exception(copied_to(original, found), loss.sound, kept) }
  }

  tallied = Set.of(found.sounds.map(tally => tally.sound))
  prove every before in original {
    every after in copied_to(original, found) {
      if before.sound == after.sound { after == choice_within(before, tallied) }
    }
  }

  known = Set.of(inventory(words))
  prove every it: Exception { exception_within(it, tallied) == exception_within(it, known) } by {
    same_sounds_kept(it.left.sounds, tallied, known)
    same_sounds_kept(it.right.sounds, tallied, known)
  }
}

// An exception may name only its round's sounds.
fn choice_within(choice: Choice, sounds: Set<Sound>) -> Choice {
  claim result.sound == choice.sound
  claim every it in result.exceptions { names_only(it, sounds) }
  claim every it in choice.exceptions {
    if exception_within(it, sounds) is some(kept) { result.exceptions.has(kept) }
  }

  claim every at: Neighbors {
    if are_among(at, sounds) { result.letters_at(at) == choice.letters_at(at) }
  }

  prove every at: Neighbors {
    if are_among(at, sounds) { keeps_first_match(choice.exceptions, sounds, at) }
  } by {
    first_match_is_kept(choice.exceptions, sounds, at)
  }

  Choice { ..choice, exceptions: choice.exceptions.filter_map(it => exception_within(it, sounds)) }
}

fn exception_within(exception: Exception, sounds: Set<Sound>) -> Exception? {
  claim (result == exception) == names_only(exception, sounds)

  left = try side_within(exception.left, sounds)
  right = try side_within(exception.right, sounds)
  Exception { ..exception, left, right }
}

// Returns none if no neighbor could match the side now. Left empty, it would match them all.
fn side_within(side: Side, sounds: Set<Sound>) -> Side? {
  kept = Side { ..side, sounds: side.sounds.filter(sound => sounds.has(sound)) }
  if kept.is_empty() and not side.is_empty() { none } else { kept }
}

// ## What the claims mean

spec fn has_sound(choices: [Choice], sound: Str) -> Bool {
  any choice in choices { choice.sound == sound }
}

spec fn has_exception(choices: [Choice], sound: Str, exception: Exception) -> Bool {
  any choice in choices { choice.sound == sound and choice.exceptions.has(exception) }
}

spec fn is_named(lost: [Loss], sound: Str, exception: Exception) -> Bool {
  any loss in lost { loss.sound == sound and loss.exception == exception }
}

spec fn are_in(sounds: [Sound], found: Results) -> Bool {
  every sound in sounds {
    any tally in found.sounds { tally.sound == sound }
  }
}

// ## The steps

spec fn names_only(exception: Exception, sounds: Set<Sound>) -> Bool {
  every sound in exception.left.sounds { sounds.has(sound) }
    and every sound in exception.right.sounds { sounds.has(sound) }
}

spec fn names_losses(
  lost: [Loss],
  sound: Str,
  exceptions: [Exception],
  sounds: Set<Sound>,
) -> Bool {
  every it in exceptions { names_only(it, sounds) or is_named(lost, sound, it) }
}

spec fn are_among(neighbors: Neighbors, sounds: Set<Sound>) -> Bool {
  (if neighbors.left is some(left) { sounds.has(left) })
    and (if neighbors.right is some(right) { sounds.has(right) })
}

spec fn keeps_first_match(exceptions: [Exception], sounds: Set<Sound>, at: Neighbors) -> Bool {
  kept = exceptions.filter_map(it => exception_within(it, sounds))
  kept.first_where(it => it.matches(at))?.letters
    == exceptions.first_where(it => it.matches(at))?.letters
}

proof fn first_match_is_kept(exceptions: [Exception], sounds: Set<Sound>, at: Neighbors) {
  claim if are_among(at, sounds) { keeps_first_match(exceptions, sounds, at) }

  if exceptions.size > 0 {
    matches_alike(exceptions[exceptions.size - 1], sounds, at)
    first_match_is_kept(exceptions[..exceptions.size - 1], sounds, at)
  }
}

proof fn matches_alike(exception: Exception, sounds: Set<Sound>, at: Neighbors) {
  claim if are_among(at, sounds) {
    exception.matches(at)
      == (exception_within(exception, sounds) is some(kept) and kept.matches(at))
  }
}

// Sets that are equal may still be in different orders.
proof fn same_sounds_kept(named: [Sound], a: Set<Sound>, b: Set<Sound>) {
  require a == b
  claim identical(named.filter(sound => a.has(sound)), named.filter(sound => b.has(sound)))

  if named.size > 0 { same_sounds_kept(named[..named.size - 1], a, b) }
}
