// What an alphabet's editor offers for a sound, from what people wrote.
import editing { Draft }
import icons { Icon }
import ../../share/appearance { appearance }
import ../../share/letters { Letters }
import ../../share/places { Habit, Place, tally_of }
import ../../share/tally { Share, total }
import ./lettering { NeverUsed, Tile, letters_label }
import ./sides { in_words }

const max_suggestions = 5

// What people wrote in the places that these letters decide.
pub view Suggestions(name: Str, decided: [Place], edit typed: Draft<Letters>) {
  live counts = tally_of(decided)
  live whole = total(@counts)

  <div class="suggestions">
    if decided.is_empty() { <NeverUsed/> }
    for count in @counts.first_items(max_suggestions) {
      letters = Letters.of(count.letters) else continue
      <button
        type="button"
        class="plain"
        aria-label={
          if letters.is_empty() { "Leave {name} unwritten" } else { "Write {name} as {letters}" }
        }
        aria-pressed={appearance(@typed.text()) == count.look}
        on.click={@typed.set(letters)}
      >
        <Tile letters={letters}/>
        "{Share { part: count.times, whole: @whole }.percent()}%"
      </button>
    }
  </div>
}

pub view Habits(sound: Str, offered: [Habit], on.pick: Habit) {
  <div class="habits" role="group" aria-label="Habits for {sound}">
    for i, habit in offered key i {
      letters = letters_label(habit.row.letters)
      place = in_words(habit.left, habit.right)
      <button
        type="button"
        class="plain"
        aria-label="Add {letters} {place} for {sound}"
        on.click={on.pick(habit)}
      >
        <Icon name={icons.plus}/>
        <Tile letters={habit.row.letters}/>
        " {place}, {habit.row.times.with_commas()} of {habit.whole.with_commas()}"
      </button>
    }
  </div>
}
