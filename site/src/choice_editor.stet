// One sound in an alphabet's editor: its usual letters, and then its exceptions.
import editing { Draft }
import icons { Icon }
import ../../share/alphabet { Choice, Exception, Side, max_exceptions, too_many_exceptions }
import ../../share/places { Habit, Place, habits, places_by_way }
import ../../share/tally { SoundTally }
import ../../share/word { Sound }
import ./exception_editor { ExceptionList }
import ./letter_box { LetterBox }
import ./same_as { SameAs, UsedLetters }
import ./suggestions { Habits, Suggestions }

// An exception's id has to differ from every other in its alphabet, including any that's being
// added in another tab, so it's random. With this many a clash is very unlikely, and each is still
// small enough for JavaScript to hold exactly.
const possible_ids = 1 << 50

// `row` is this sound's position among `sounds`, and `used` is for the whole alphabet. `on.enter`
// is given the id of the box that the extra keys should type in.
pub view ChoiceEditor(
  edit choice: Draft<Choice>,
  row: Size,
  tally: SoundTally,
  places: [Place],
  sounds: [Sound],
  used: [UsedLetters],
  on.enter: Text,
) {
  var was_refused = false
  live outline = Choice {
    sound: tally.sound,
    letters: "",
    exceptions: @choice.exceptions.map(exception => without_letters(exception)),
  }

  live decided = places_by_way(@outline, places)
  live offered = habits(tally, places)

  fn add(left: Side, right: Side) -> Int? {
    @was_refused = @choice.exceptions.size >= max_exceptions
    if @was_refused { return none }
    id = Random.below(possible_ids)
    @choice.exceptions.push(Draft.of(Exception { id, letters: "", left, right }))
    id
  }

  // Letters that are too long for a box still go in it, where the author is asked to shorten them.
  fn add_habit(habit: Habit) {
    if add(habit.left, habit.right) is none { return }
    editing.enter(edit @choice.exceptions[@choice.exceptions.size - 1].letters, habit.row.letters)
  }

  fn remove(way: Size) {
    _ = @choice.exceptions.remove(way)
    @was_refused = false
    Window.focus("add-exception-{row}")
  }

  <li class="choice">
    <div class="line" on.focusin={on.enter("letters-{row}")}>
      <span class="sound">{tally.sound}</span>
      <LetterBox
        id="letters-{row}"
        aria-label="Letters for {tally.sound}"
        letters={edit @choice.letters}
      />
      <Suggestions
        name={tally.sound}
        decided={@decided[@outline.usual_way()]}
        typed={edit @choice.letters}
      />
      <SameAs used={used} sound={tally.sound} way={@outline.usual_way()}/>
      <button
        type="button"
        id="add-exception-{row}"
        class="ghost small add"
        aria-label="Add an exception for {tally.sound}"
        on.click={if add(Side {}, Side {}) is some(id) { Window.focus("exception-{id}") }}
      >
        <Icon name={icons.plus}/>"Exception"
      </button>
    </div>
    if not @offered.is_empty() {
      <Habits sound={tally.sound} offered={@offered} on.pick={add_habit(value)}/>
    }
    if @was_refused {
      <p class="alert warning" role="alert">{too_many_exceptions(tally.sound)}</p>
    }
    if not @outline.exceptions.is_empty() {
      <ExceptionList
        choice={edit @choice}
        outline={@outline}
        decided={@decided}
        sounds={sounds}
        used={used}
        on.enter={on.enter(value)}
        on.remove={remove(value)}
      />
    }
  </li>
}

// Where an exception applies is still known while its box has too much in it.
fn without_letters(exception: Draft<Exception>) -> Exception {
  (some(id), some(left), some(right)) = (
    exception.id.value(),
    exception.left.value(),
    exception.right.value(),
  ) else panic("only the letters are typed")
  Exception { id, letters: "", left, right }
}
