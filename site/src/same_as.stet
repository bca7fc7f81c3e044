// Two sounds whose letters look the same can confuse readers, even if no two test words show it. So
// an alphabet's editor marks them.
import ../../share/alphabet { Choice }
import ../../share/appearance { appearance }
import ../../share/places { Place }

// One way of writing a sound, and the `appearance` of its letters.
pub data UsedLetters { sound: Text, way: Size, look: Text }

// Letters that are never used can't confuse anyone, so they're left out.
pub fn used_letters(choice: Choice, places: [Place]) -> List<UsedLetters> {
  Set.of(places.map(place => choice.way_at(place.neighbors)))
    .map(way => UsedLetters { sound: choice.sound, way, look: appearance(choice.letters_of(way)) })
}

pub view SameAs(used: [UsedLetters], sound: Str, way: Size) {
  own = used.first_where(it => it.sound == sound and it.way == way) else return
  others = Set.of(used.filter(it => it.look == own.look and it.sound != sound).map(it => it.sound))

  if not own.look.is_empty() and not others.is_empty() {
    <span class="badge warning">"Same as {others.map(it => "/{it}/").join(" and ")}"</span>
  }
}
