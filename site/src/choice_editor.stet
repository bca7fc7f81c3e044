// One sound in an alphabet's editor: its usual letters, and then its exceptions.
import editing { Draft }
import icons { Icon }
import extra/sortable { Sortable }
import ../../share/alphabet { Choice, Exception, Side, max_exceptions, too_many_exceptions }
import ../../share/appearance { appearance }
import ../../share/letters { Letters }
import ../../share/places { Habit, Place, habits, places_by_way, tally_of }
import ../../share/tally { Share, SoundTally, total }
import ../../share/word { Sound }
import ./letter_box { LetterBox }
import ./lettering { NeverUsed, Tile, letters_label }
import ./side_picker { SidePicker }
import ./sides { in_words }

// `row` is this sound's position among `sounds`. `on.enter` is given the id of the box that the
// extra keys should type in.
pub view ChoiceEditor(
  edit choice: Draft<Choice>,
  row: Size,
  tally: SoundTally,
  places: [Place],
  sounds: [Sound],
  looks: [Look],
  on.enter: Text,
) {
  var was_refused = false
  live exceptions = @choice.exceptions.map(exception => without_letters(exception))
  live decided =
    places_by_way(Choice { sound: tally.sound, letters: "", exceptions: @exceptions }, places)
  live usual_way = @exceptions.size
  live offered = habits(tally, places)

  fn add(left: Side, right: Side) -> Int? {
    @was_refused = @exceptions.size >= max_exceptions
    if @was_refused { return none }
    id = Random.below(1 << 50)
    @choice.exceptions.push(Draft.of(Exception { id, letters: "", left, right }))
    id
  }

  // Letters that are too long for a box still go in it, where the author is asked to shorten them.
  fn add_habit(habit: Habit) {
    if add(habit.left, habit.right) is none { return }
    editing.enter(edit @choice.exceptions[@exceptions.size - 1].letters, habit.row.letters)
  }

  fn move(moved: sortable.Move<Int>) {
    exception = @choice.exceptions.remove(moved.from.index)
    @choice.exceptions.insert(moved.to.index, exception)
  }

  fn remove(way: Size) {
    _ = @choice.exceptions.remove(way)
    @was_refused = false
    Window.focus("add-exception-{row}")
  }

  <li class="choice">
    <div class="line" on.focusin={on.enter("letters-{row}")}>
      <span class="sound">{tally.sound}</span>
      <LetterBox
        id="letters-{row}"
        aria-label="Letters for {tally.sound}"
        letters={edit @choice.letters}
      />
      <Suggestions name={tally.sound} decided={@decided[@usual_way]} typed={edit @choice.letters}/>
      <SharedWith looks={looks} sound={tally.sound} way={@usual_way}/>
      <button
        type="button"
        id="add-exception-{row}"
        class="ghost small add"
        aria-label="Add an exception for {tally.sound}"
        on.click={if add(Side {}, Side {}) is some(id) { Window.focus("exception-{id}") }}
      >
        <Icon name={icons.plus}/>"Exception"
      </button>
    </div>
    if not @offered.is_empty() {
      <Habits sound={tally.sound} offered={@offered} on.pick={add_habit(value)}/>
    }
    if @was_refused {
      <p class="alert warning" role="alert">{too_many_exceptions(tally.sound)}</p>
    }
    if not @exceptions.is_empty() {
      <Sortable
        items={@exceptions}
        id={exception => exception.id}
        name={exception => "{tally.sound} {place_of(exception)}"}
        label="Exceptions for {tally.sound}"
        by_handle_only
        on.move={move(value)}
      >
        view row(exception) {
          way = @exceptions.find_where(it => it.id == exception.id) else return
          name = "exception {way + 1} of {tally.sound}"
          <div class="exception" on.focusin={on.enter("exception-{exception.id}")}>
            <div class="line">
              <LetterBox
                id="exception-{exception.id}"
                aria-label="Letters for {name}"
                letters={edit @choice.exceptions[way].letters}
              />
              <span class="where" class.warning={not exception.has_side()}>
                {place_of(exception)}
              </span>
              <button
                type="button"
                class="ghost icon"
                aria-label="Remove {name}"
                on.click={remove(way)}
              >
                <Icon name={icons.x}/>
              </button>
            </div>
            if exception.has_side() {
              <div class="line">
                <Suggestions
                  name={name}
                  decided={@decided[way]}
                  typed={edit @choice.exceptions[way].letters}
                />
                <SharedWith looks={looks} sound={tally.sound} way={way}/>
              </div>
            }
            <div class="sides">
              <SidePicker
                label="Left side"
                of={name}
                edge="the start"
                sounds={sounds}
                side={exception.left}
                on.change={@choice.exceptions[way].left.set(value)}
              />
              <SidePicker
                label="Right side"
                of={name}
                edge="the end"
                sounds={sounds}
                side={exception.right}
                on.change={@choice.exceptions[way].right.set(value)}
              />
            </div>
          </div>
        }
      </Sortable>
    }
  </li>
}

// Where an exception applies is still known while its box has too much in it.
fn without_letters(exception: Draft<Exception>) -> Exception {
  (some(id), some(left), some(right)) = (
    exception.id.value(),
    exception.left.value(),
    exception.right.value(),
  ) else panic("only the letters are typed")
  Exception { id, letters: "", left, right }
}

fn place_of(exception: Exception) -> Text {
  if exception.has_side() {
    in_words(exception.left, exception.right)
  } else {
    "needs a left side, a right side or both"
  }
}

view Habits(sound: Str, offered: [Habit], on.pick: Habit) {
  <div class="habits" role="group" aria-label="Habits for {sound}">
    for i, habit in offered key i {
      letters = letters_label(habit.row.letters)
      place = in_words(habit.left, habit.right)
      <button
        type="button"
        class="plain"
        aria-label="Add {letters} {place} for {sound}"
        on.click={on.pick(habit)}
      >
        <Icon name={icons.plus}/>
        <Tile letters={habit.row.letters}/>
        " {place}, {habit.row.times.with_commas()} of {habit.whole.with_commas()}"
      </button>
    }
  </div>
}

const max_suggestions = 5

// What people wrote in the places that these letters decide.
view Suggestions(name: Str, decided: [Place], edit typed: Draft<Letters>) {
  live counts = tally_of(decided)
  live whole = total(@counts)

  <div class="suggestions">
    if decided.is_empty() { <NeverUsed/> }
    for count in @counts.first_items(max_suggestions) {
      letters = Letters.of(count.letters) else continue
      <button
        type="button"
        class="plain"
        aria-label={
          if letters.is_empty() { "Leave {name} unwritten" } else { "Write {name} as {letters}" }
        }
        aria-pressed={appearance(@typed.text()) == count.look}
        on.click={@typed.set(letters)}
      >
        <Tile letters={letters}/>
        "{Share { part: count.times, whole: @whole }.percent()}%"
      </button>
    }
  </div>
}

// How one way of writing a sound looks to a reader.
pub data Look { sound: Text, way: Size, shape: Text }

// Letters that are never used can't confuse anyone, so they're left out.
pub fn looks_of(choice: Choice, places: [Place]) -> List<Look> {
  Set.of(places.map(place => choice.way_at(place.neighbors)))
    .map(way => Look { sound: choice.sound, way, shape: appearance(choice.letters_of(way)) })
}

// Two sounds whose letters look the same can confuse readers, even if no two test words show it.
view SharedWith(looks: [Look], sound: Str, way: Size) {
  own = looks.first_where(look => look.sound == sound and look.way == way) else return
  others =
    Set.of(looks.filter(it => it.shape == own.shape and it.sound != sound).map(it => it.sound))

  if not own.shape.is_empty() and not others.is_empty() {
    <span class="badge warning">"Same as {others.map(it => "/{it}/").join(" and ")}"</span>
  }
}
