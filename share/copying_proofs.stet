// What the claims in copying.stet mean, and the steps that prove them. None of this is ever run.
import ./alphabet { Choice, Exception, piece }
import ./copying { Loss, choice_within, copied_to, exception_within, losses }
import ./fit { most_common }
import ./tally { Results }
import ./word { Neighbors, Sound, Word, inventory }

// ## The copy

pub spec fn lists_sounds_of(copied: [Choice], found: Results) -> Bool {
  copied.size == found.sounds.size
    and every i, tally in found.sounds { copied[i].sound == tally.sound }
}

// A sound that both rounds have is written as the original would, wherever it is in a test word.
pub spec fn writes_shared_sounds_alike(
  copied: [Choice],
  original: [Choice],
  found: Results,
) -> Bool {
  every tally in found.words {
    if are_in(tally.word.sounds, found) {
      every i, sound in tally.word.sounds {
        if has_sound(original, sound) {
          piece(copied, tally.word, i) == piece(original, tally.word, i)
        }
      }
    }
  }
}

// Any other starts as in a new alphabet.
pub spec fn starts_others_afresh(copied: [Choice], original: [Choice], found: Results) -> Bool {
  every i, choice in copied {
    if not has_sound(original, choice.sound) { choice == most_common(found)[i] }
  }
}

// ## The warning

// Each is an exception of a shared sound that names one which the words lack.
pub spec fn are_losses(lost: [Loss], original: [Choice], words: [Word]) -> Bool {
  sounds = Set.of(inventory(words))
  every loss in lost {
    sounds.has(loss.sound)
      and has_exception(original, loss.sound, loss.exception)
      and not names_only(loss.exception, sounds)
      and loss.kept == exception_within(loss.exception, sounds)
  }
}

// No such exception is missed.
pub spec fn names_each_loss(lost: [Loss], original: [Choice], words: [Word]) -> Bool {
  sounds = Set.of(inventory(words))
  if original.all_distinct(choice => choice.sound) {
    every choice in original {
      if sounds.has(choice.sound) { names_losses(lost, choice.sound, choice.exceptions, sounds) }
    }
  }
}

// The warning agrees with the copy that's then made. It's worked out from the round's words, and
// the copy from its tallies, which list the same sounds.
pub proof fn warns_of_each_loss(original: [Choice], words: [Word], found: Results) {
  require original.all_distinct(choice => choice.sound)
  require Set.of(found.sounds.map(tally => tally.sound)) == Set.of(inventory(words))

  // An exception of a shared sound is named exactly when the copy doesn't have it as it was.
  claim every before in original {
    every after in copied_to(original, found) {
      if before.sound == after.sound {
        every it in before.exceptions {
          after.exceptions.has(it) != is_named(losses(original, words), before.sound, it)
        }
      }
    }
  }

  // Nothing else is named, and the copy has whatever is said to be left.
  claim every loss in losses(original, words) {
    has_exception(original, loss.sound, loss.exception)
      and has_sound(copied_to(original, found), loss.sound)
      and if loss.kept is some(kept) { has_exception(copied_to(original, found), loss.sound, kept) }
  }

  tallied = Set.of(found.sounds.map(tally => tally.sound))
  prove every before in original {
    every after in copied_to(original, found) {
      if before.sound == after.sound { after == choice_within(before, tallied) }
    }
  }

  listed = Set.of(inventory(words))
  prove every it: Exception {
    exception_within(it, tallied) == exception_within(it, listed)
  } by {
    same_sounds_kept(it.left.sounds, tallied, listed)
    same_sounds_kept(it.right.sounds, tallied, listed)
  }
}

// ## The terms

pub spec fn has_sound(choices: [Choice], sound: Str) -> Bool {
  any choice in choices { choice.sound == sound }
}

spec fn has_exception(choices: [Choice], sound: Str, exception: Exception) -> Bool {
  any choice in choices { choice.sound == sound and choice.exceptions.has(exception) }
}

spec fn is_named(lost: [Loss], sound: Str, exception: Exception) -> Bool {
  any loss in lost { loss.sound == sound and loss.exception == exception }
}

pub spec fn are_in(sounds: [Sound], found: Results) -> Bool {
  every sound in sounds {
    any tally in found.sounds { tally.sound == sound }
  }
}

pub spec fn names_only(exception: Exception, sounds: Set<Sound>) -> Bool {
  every sound in exception.left.sounds { sounds.has(sound) }
    and every sound in exception.right.sounds { sounds.has(sound) }
}

pub spec fn names_losses(
  lost: [Loss],
  sound: Str,
  exceptions: [Exception],
  sounds: Set<Sound>,
) -> Bool {
  every it in exceptions { names_only(it, sounds) or is_named(lost, sound, it) }
}

spec fn are_among(neighbors: Neighbors, sounds: Set<Sound>) -> Bool {
  (if neighbors.left is some(left) { sounds.has(left) })
    and (if neighbors.right is some(right) { sounds.has(right) })
}

pub spec fn keeps_letters(kept: Choice, choice: Choice, sounds: Set<Sound>) -> Bool {
  every at: Neighbors {
    if are_among(at, sounds) { kept.letters_at(at) == choice.letters_at(at) }
  }
}

spec fn keeps_first_match(exceptions: [Exception], sounds: Set<Sound>, at: Neighbors) -> Bool {
  kept = exceptions.filter_map(it => exception_within(it, sounds))
  kept.first_where(it => it.matches(at))?.letters
    == exceptions.first_where(it => it.matches(at))?.letters
}

// ## The steps

pub proof fn first_matches_are_kept(exceptions: [Exception], sounds: Set<Sound>) {
  claim every at: Neighbors {
    if are_among(at, sounds) { keeps_first_match(exceptions, sounds, at) }
  }

  prove every at: Neighbors {
    if are_among(at, sounds) { keeps_first_match(exceptions, sounds, at) }
  } by {
    first_match_is_kept(exceptions, sounds, at)
  }
}

proof fn first_match_is_kept(exceptions: [Exception], sounds: Set<Sound>, at: Neighbors) {
  claim if are_among(at, sounds) { keeps_first_match(exceptions, sounds, at) }

  if exceptions.size > 0 {
    matches_alike(exceptions[exceptions.size - 1], sounds, at)
    first_match_is_kept(exceptions[..exceptions.size - 1], sounds, at)
  }
}

proof fn matches_alike(exception: Exception, sounds: Set<Sound>, at: Neighbors) {
  claim if are_among(at, sounds) {
    exception.matches(at)
      == (exception_within(exception, sounds) is some(kept) and kept.matches(at))
  }
}

// Sets that are equal may still be in different orders.
proof fn same_sounds_kept(named: [Sound], a: Set<Sound>, b: Set<Sound>) {
  require a == b
  claim identical(named.filter(sound => a.has(sound)), named.filter(sound => b.has(sound)))

  if named.size > 0 { same_sounds_kept(named[..named.size - 1], a, b) }
}
