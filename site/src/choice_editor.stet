// One sound in an alphabet's editor: its usual letters, and then its exceptions.
import editing { Draft }
import icons { Icon }
import extra/sortable { Sortable }
import ../../share/alphabet { Choice, Exception, Side, max_exceptions, too_many_exceptions }
import ../../share/fit { support }
import ../../share/letters { Letters }
import ../../share/look_alikes { appearance }
import ../../share/tally { Count, SoundTally }
import ../../share/word { Sound }
import ./side_picker { SidePicker }
import ./sides { in_words }
import ./sounds { LetterBox, Tile }

// `row` is this sound's position among `sounds`. `on.enter` is given the id of the box that the
// extra keys should type in.
pub view ChoiceEditor(
  edit choice: Draft<Choice>,
  row: Size,
  tally: SoundTally,
  sounds: [Sound],
  looks: [Look],
  on.enter: Text,
) {
  var was_refused = false
  live exceptions = @choice.exceptions.map(exception => without_letters(exception))

  fn add(left: Side, right: Side) -> Int? {
    @was_refused = @exceptions.size >= max_exceptions
    if @was_refused { return none }
    id = Random.below(1 << 50)
    @choice.exceptions.push(Draft.of(Exception { id, letters: "", left, right }))
    id
  }

  fn move(moved: sortable.Move<Int>) {
    exception = @choice.exceptions.remove(moved.from.index)
    @choice.exceptions.insert(moved.to.index, exception)
  }

  fn remove(way: Size) {
    _ = @choice.exceptions.remove(way)
    @was_refused = false
    Window.focus("add-exception-{row}")
  }

  <li class="choice">
    <div class="line" on.focusin={on.enter("letters-{row}")}>
      <span class="sound">{tally.sound}</span>
      <LetterBox
        id="letters-{row}"
        aria-label="Letters for {tally.sound}"
        value={edit @choice.letters}
      />
      <Suggestions sound={tally.sound} counts={tally.counts} typed={edit @choice.letters}/>
      <SharedWith looks={looks} sound={tally.sound}/>
      <button
        type="button"
        id="add-exception-{row}"
        class="ghost small add"
        aria-label="Add an exception for {tally.sound}"
        on.click={if add(Side {}, Side {}) is some(id) { Window.focus("exception-{id}") }}
      >
        <Icon name={icons.plus}/>"Exception"
      </button>
    </div>
    if @was_refused { <p class="alert warning" role="alert">{too_many_exceptions(tally.sound)}</p> }
    if not @exceptions.is_empty() {
      <Sortable
        items={@exceptions}
        id={exception => exception.id}
        name={exception => "{tally.sound} {place_of(exception)}"}
        label="Exceptions for {tally.sound}"
        by_handle_only
        on.move={move(value)}
      >
        view row(exception) {
          way = @exceptions.find_where(it => it.id == exception.id) else return
          name = "exception {way + 1} of {tally.sound}"
          <div class="exception" on.focusin={on.enter("exception-{exception.id}")}>
            <div class="line">
              <LetterBox
                id="exception-{exception.id}"
                aria-label="Letters for {name}"
                value={edit @choice.exceptions[way].letters}
              />
              <span class="where" class.warning={not exception.has_side()}>{place_of(exception)}</span>
              <button type="button" class="ghost icon" aria-label="Remove {name}" on.click={remove(way)}>
                <Icon name={icons.x}/>
              </button>
            </div>
            <div class="sides">
              <SidePicker
                label="Left side"
                of={name}
                edge="the start"
                sounds={sounds}
                side={exception.left}
                on.change={@choice.exceptions[way].left.set(value)}
              />
              <SidePicker
                label="Right side"
                of={name}
                edge="the end"
                sounds={sounds}
                side={exception.right}
                on.change={@choice.exceptions[way].right.set(value)}
              />
            </div>
          </div>
        }
      </Sortable>
    }
  </li>
}

// Where an exception applies is still known while its box has too much in it.
fn without_letters(exception: Draft<Exception>) -> Exception {
  (some(id), some(left), some(right)) =
    (exception.id.value(), exception.left.value(), exception.right.value())
    else panic("only the letters are typed")
  Exception { id, letters: "", left, right }
}

fn place_of(exception: Exception) -> Text {
  if exception.has_side() { in_words(exception.left, exception.right) } else { "needs a left side, a right side or both" }
}

const max_suggestions = 5

view Suggestions(sound: Str, counts: [Count], edit typed: Draft<Letters>) {
  <div class="suggestions">
    for count in counts[..min(max_suggestions, counts.size)] {
      letters = Letters.of(count.letters) else continue
      <button
        type="button"
        class="plain"
        aria-label={
          if letters.is_empty() { "Leave {sound} unwritten" } else { "Write {sound} as {letters}" }
        }
        aria-pressed={appearance(@typed.text()) == count.look}
        on.click={@typed.set(letters)}
      >
        <Tile letters={letters}/>
        "{support(counts, letters).percent()}%"
      </button>
    }
  </div>
}

// How a sound's letters look to a reader.
pub data Look { sound: Text, shape: Text }

// Two sounds whose letters look the same can confuse readers, even if no two test words show it.
view SharedWith(looks: [Look], sound: Str) {
  own = looks.first_where(look => look.sound == sound) else return
  others = looks.filter(it => it.sound != sound and it.shape == own.shape)

  if not own.shape.is_empty() and not others.is_empty() {
    <span class="badge warning">"Same as {others.map(it => "/{it.sound}/").join(" and ")}"</span>
  }
}
