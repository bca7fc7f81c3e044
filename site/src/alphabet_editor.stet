// Where an author tries out letters. The fit and the look-alikes follow each key press.
import drafts
import editing { Draft }
import router
import ../../share/fit { support }
import ../../share/letters { Letters }
import ../../share/look_alikes { appearance }
import ../../share/tally { Count, Results }
import ../../src/alphabets { ShownCandidate }
import ../../src/results
import ../../src/rounds { ShownRound }
import ./fit_figures { FitFigures, FitInBrief }
import ./keys { Keys, keyboard_advice }
import ./layout { Field, Shell }
import ./look_alike_list { LookAlikeList }
import ./sounds { LetterBox, Tile }

view EditorScreen(round_id: Text, id: Text) at "/rounds/{round_id}/alphabets/{id}/edit" in Shell {
  live candidate = await Server.alphabets.one(round_id, id)
  live round = await Server.rounds.one(round_id)
  live found = await Server.results.of_round(round_id)

  <title>{@candidate.alphabet.name}</title>
  <hgroup>
    <h1>{@candidate.alphabet.name}</h1>
    <p>
      "Type the letters for each sound, or pick from what people wrote. An empty box leaves a sound unwritten."
      <span class="wide-only">" {keyboard_advice}"</span>
    </p>
  </hgroup>
  if @candidate.may_change {
    <Editor round={@round} candidate={@candidate} found={@found}/>
  } else {
    <p class="alert warning">"Only {@candidate.author} can change this alphabet."</p>
  }
}

view Editor(round: ShownRound, candidate: ShownCandidate, found: Results) {
  var draft = Draft.of(candidate.alphabet)
  var focused = 0
  live choices = @draft.choices.filter_map(choice => choice.value())
  live is_complete = @choices.size == found.sounds.size
  live looks =
    @choices.map(choice => Look { sound: choice.sound, shape: appearance(choice.letters) })

  fn leave() { router.push("/rounds/{round.id}/alphabets/{candidate.id}") }

  <form
    class="beside"
    edits={edit @draft}
    key={candidate.id}
    on.submit={
      await Server.alphabets.update(round.id, candidate.id, form)
      leave()
    }
  >
    <div class="stack">
      <drafts.Autosave name="alphabet"/>
      <div class="about">
        <Field label="Name" value={edit @draft.name} required autocomplete="off"/>
        <div>
          <label>
            "The idea behind it" <textarea rows="1" value={edit @draft.note}></textarea>
          </label>
        </div>
      </div>
      <ul class="choices">
        for i, _ in @draft.choices key i {
          tally = found.sounds.get(i) else continue
          <li on.focusin={@focused = i}>
            <span class="sound">{tally.sound}</span>
            <LetterBox
              id="letters-{i}"
              aria-label="Letters for {tally.sound}"
              value={edit @draft.choices[i].letters}
            />
            <Suggestions
              sound={tally.sound}
              counts={tally.counts}
              typed={edit @draft.choices[i].letters}
            />
            <SharedWith looks={@looks} sound={tally.sound}/>
          </li>
        }
      </ul>
      <div class="toolbar">
        <Keys letters={round.details.keys} field_id="letters-{@focused}"/>
        if @is_complete { <FitInBrief choices={@choices} found={found}/> }
        <div class="row end">
          <button
            type="button"
            on.click={
              form.reset()
              leave()
            }
          >
            "Cancel"
          </button>
          <button class="primary">"Save"</button>
        </div>
      </div>
    </div>
    <aside>
      if @is_complete {
        <div class="card"><FitFigures choices={@choices} found={found}/></div>
        <LookAlikeList choices={@choices} words={found.test_words()}/>
      } else {
        <p class="alert warning">
          "One of the boxes has too much in it. Shorten it to see the fit."
        </p>
      }
    </aside>
  </form>
}

const max_suggestions = 5

view Suggestions(sound: Str, counts: [Count], edit typed: Draft<Letters>) {
  <div class="suggestions">
    for count in counts[..min(max_suggestions, counts.size)] {
      letters = Letters.of(count.letters) else continue
      <button
        type="button"
        class="plain"
        aria-label={
          if letters.is_empty() { "Leave {sound} unwritten" } else { "Write {sound} as {letters}" }
        }
        aria-pressed={appearance(@typed.text()) == count.look}
        on.click={@typed.set(letters)}
      >
        <Tile letters={letters}/>
        "{support(counts, letters).percent()}%"
      </button>
    }
  </div>
}

// How a sound's letters look to a reader.
data Look { sound: Text, shape: Text }

// Two sounds whose letters look the same can confuse readers, even if no two test words show it.
view SharedWith(looks: [Look], sound: Str) {
  own = looks.first_where(look => look.sound == sound) else return
  others = looks.filter(it => it.sound != sound and it.shape == own.shape)

  if not own.shape.is_empty() and not others.is_empty() {
    <span class="badge warning">"Same as {others.map(it => "/{it.sound}/").join(" and ")}"</span>
  }
}
