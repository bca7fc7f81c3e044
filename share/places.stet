// The places where each sound comes in the test words, and the habits that people have there.
import ./alphabet { Choice, Side }
import ./letters { counted_form }
import ./tally { Count, Results, SoundTally, pooled, total }
import ./word { Neighbors, Sound, symbol_order }

// One sound of one test word, and what people wrote for it. `word` is a position in the round.
pub data Place { word: Size, position: Size, neighbors: Neighbors, counts: List<Count> }

// Each sound's places, in the order of the test words.
pub fn places_by_sound(found: Results) -> Map<Text, List<Place>> {
  claim every w, tally in found.words {
    every i, sound in tally.word.sounds {
      any place in result.get(sound) else [] {
        place.neighbors == tally.word.neighbors(i) and place.word == w and place.position == i
      }
    }
  }

  claim every sound, listed in result {
    every place in listed { is_place_of(sound, place, found) }
  }

  var places = Map<Text, List<Place>>()
  for word, tally in found.words {
    for position, sound in tally.word.sounds {
      neighbors = tally.word.neighbors(position)
      places.get_or_insert(sound, [])
        .push(Place { word, position, neighbors, counts: tally.by_sound[position] })
    }
  }

  places
}

spec fn is_place_of(sound: Str, place: Place, found: Results) -> Bool {
  found.words.get(place.word) is some(tally)
    and tally.word.sounds.get(place.position) == sound
    and place.neighbors == tally.word.neighbors(place.position)
    and tally.by_sound.get(place.position) == place.counts
}

// What people wrote in just these places.
pub fn tally_of(places: [Place]) -> List<Count> { pooled(places.flat_map(it => it.counts)) }

// The places that each way of writing a sound decides, given all of that sound's. One that has none
// is never used.
pub fn places_by_way(choice: Choice, places: [Place]) -> List<List<Place>> {
  claim result.size == choice.exceptions.size + 1
  claim every way in 0..result.size {
    identical(result[way], places.filter(place => choice.way_at(place.neighbors) == way))
  }

  var decided = List.filled(choice.usual_way() + 1, List<Place>())
  for place in places { decided[choice.way_at(place.neighbors)].push(place) }
  decided
}

// The places in the word that best shows these. A sound is easiest to hear at the start of a word.
pub fn in_key_word(places: [Place]) -> List<Place> {
  best = places.first_where(place => place.position == 0) else places.first() else return []
  places.filter(place => place.word == best.word)
}

// Whether any two of these choices for one sound write it differently, even with twins.
pub fn is_disputed(choices: [Choice], places: [Place]) -> Bool {
  places.any(place => {
    typed = Set.of(choices.map(choice => choice.letters_at(place.neighbors)))
    typed.size > 1 and Set.of(typed.map(letters => counted_form(letters))).size > 1
  })
}

// ## Habits

// `row` is how people write a sound beside one neighbor, which one of the sides names. They spelled
// it there `whole` times.
pub data Habit { left: Side, right: Side, row: Count, whole: Int }

// `places` are all of this sound's.
pub fn habits(tally: SoundTally, places: [Place]) -> List<Habit> {
  usual = tally.counts.first() else return []
  spelled = places.filter(place => not place.counts.is_empty())
  var found = List<Habit>()
  for is_left in [true, false] {
    beside = spelled.group_by(it => if is_left { it.neighbors.left } else { it.neighbors.right })
    for neighbor in beside.keys().sorted_by(it => symbol_order(it else "")) {
      (row, whole) = habit_in(beside[neighbor], usual.look) else continue
      (left, right) = if is_left { (just(neighbor), Side {}) } else { (Side {}, just(neighbor)) }
      found.push(Habit { left, right, row, whole })
    }
  }

  found.sorted_by(habit => -Int(habit.row.times))
}

fn habit_in(places: [Place], usual_look: Str) -> (Count, Int)? {
  if places.all(place => place.word == places[0].word) { return none }

  // Two in three of them all takes two in three somewhere, and that's much quicker to rule out.
  if not places.any(place => stands_out(place.counts, usual_look)) { return none }
  counts = tally_of(places)
  if stands_out(counts, usual_look) { (counts[0], total(counts)) } else { none }
}

fn stands_out(counts: [Count], usual_look: Str) -> Bool {
  counts[0].look != usual_look and 3 * counts[0].times >= 2 * total(counts)
}

fn just(neighbor: Sound?) -> Side {
  if neighbor is some(sound) { Side { sounds: [sound] } } else { Side { has_edge: true } }
}
