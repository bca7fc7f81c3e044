// A sound's exceptions in an alphabet's editor, where they can be changed, reordered and removed.
import editing { Draft }
import icons { Icon }
import extra/sortable { Sortable }
import ../../share/alphabet { Choice, Exception }
import ../../share/places { Place }
import ../../share/word { Sound }
import ./letter_box { LetterBox }
import ./same_as { SameAs, UsedLetters }
import ./side_picker { SidePicker }
import ./sides { in_words }
import ./suggestions { Suggestions }

// `outline` is the choice without its letters, and `decided` has the places of each of its ways.
pub view ExceptionList(
  edit choice: Draft<Choice>,
  outline: Choice,
  decided: [List<Place>],
  sounds: [Sound],
  used: [UsedLetters],
  on.enter: Text,
  on.remove: Size,
) {
  fn move(moved: sortable.Move<Int>) {
    exception = @choice.exceptions.remove(moved.from.index)
    @choice.exceptions.insert(moved.to.index, exception)
  }

  <Sortable
    items={outline.exceptions}
    id={exception => exception.id}
    name={exception => "{outline.sound} {place_of(exception)}"}
    label="Exceptions for {outline.sound}"
    by_handle_only
    on.move={move(value)}
  >
    view row(exception) {
      way = outline.exceptions.find_where(it => it.id == exception.id) else return
      <ExceptionEditor
        draft={edit @choice.exceptions[way]}
        outline={exception}
        name="exception {way + 1} of {outline.sound}"
        decided={decided[way]}
        sounds={sounds}
        on.enter={on.enter(value)}
        on.remove={on.remove(way)}
      >
        <SameAs used={used} sound={outline.sound} way={way}/>
      </ExceptionEditor>
    }
  </Sortable>
}

// `children` go after its suggestions.
view ExceptionEditor(
  edit draft: Draft<Exception>,
  outline: Exception,
  name: Str,
  decided: [Place],
  sounds: [Sound],
  children: view(),
  on.enter: Text,
  on.remove,
) {
  <div class="exception" on.focusin={on.enter("exception-{outline.id}")}>
    <div class="line">
      <LetterBox
        id="exception-{outline.id}"
        aria-label="Letters for {name}"
        letters={edit @draft.letters}
      />
      <span class="where" class.warning={not outline.has_side()}>{place_of(outline)}</span>
      <button type="button" class="ghost icon" aria-label="Remove {name}" on.click={on.remove()}>
        <Icon name={icons.x}/>
      </button>
    </div>
    if outline.has_side() {
      <div class="line">
        <Suggestions name={name} decided={decided} typed={edit @draft.letters}/>
        children()
      </div>
    }
    <div class="sides">
      <SidePicker
        label="Left side"
        of={name}
        edge="the start"
        sounds={sounds}
        side={outline.left}
        on.change={@draft.left.set(value)}
      />
      <SidePicker
        label="Right side"
        of={name}
        edge="the end"
        sounds={sounds}
        side={outline.right}
        on.change={@draft.right.set(value)}
      />
    </div>
  </div>
}

fn place_of(exception: Exception) -> Text {
  if exception.has_side() {
    in_words(exception.left, exception.right)
  } else {
    "needs a left side, a right side or both"
  }
}
