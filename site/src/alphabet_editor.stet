// Where an author tries out letters. The fit and the look-alikes follow each key press.
import drafts
import editing { Draft }
import router
import ../../share/places { places_by_sound }
import ../../share/tally { Results }
import ../../src/alphabets { ShownCandidate }
import ../../src/results
import ../../src/rounds { ShownRound }
import ./choice_editor { ChoiceEditor }
import ./fit_figures { FitFigures, FitInBrief }
import ./keys { Keys, keyboard_advice }
import ./layout { Field, Shell }
import ./look_alike_list { LookAlikeList }
import ./same_as { used_letters }

view EditorScreen(round_id: Text, id: Text) at "/rounds/{round_id}/alphabets/{id}/edit" in Shell {
  live candidate = await Server.alphabets.one(round_id, id)
  live round = await Server.rounds.one(round_id)
  live found = await Server.results.of_round(round_id)

  <title>{@candidate.alphabet.name}</title>
  <hgroup>
    <h1>{@candidate.alphabet.name}</h1>
    <p>
      "Type the letters for each sound, or pick from what people wrote. An empty box leaves a sound unwritten. An exception gives a sound other letters beside certain sounds, and the first that matches is used."
      <span class="wide-only">" {keyboard_advice}"</span>
    </p>
  </hgroup>
  if @candidate.may_change {
    <Editor round={@round} candidate={@candidate} found={@found}/>
  } else {
    <p class="alert warning">"Only {@candidate.author} can change this alphabet."</p>
  }
}

view Editor(round: ShownRound, candidate: ShownCandidate, found: Results) {
  var draft = Draft.of(candidate.alphabet)
  var focused = "letters-0"
  live sounds = found.sounds.map(tally => tally.sound)
  live choices = @draft.choices.filter_map(choice => choice.value())
  live is_complete = @choices.size == found.sounds.size
  live places = places_by_sound(found)
  live used = @choices.flat_map(choice => used_letters(choice, @places[choice.sound]))

  fn leave() { router.push("/rounds/{round.id}/alphabets/{candidate.id}") }

  <form
    class="beside"
    edits={edit @draft}
    key={candidate.id}
    on.submit={
      await Server.alphabets.update(round.id, candidate.id, form)
      leave()
    }
  >
    <div class="stack">
      <drafts.Autosave name="alphabet"/>
      <div class="about">
        <Field label="Name" value={edit @draft.name} required autocomplete="off"/>
        <div>
          <label>
            "The idea behind it" <textarea rows="1" value={edit @draft.note}></textarea>
          </label>
        </div>
      </div>
      <ul class="choices">
        for i, _ in @draft.choices key i {
          tally = found.sounds.get(i) else continue
          <ChoiceEditor
            choice={edit @draft.choices[i]}
            row={i}
            tally={tally}
            places={@places[tally.sound]}
            sounds={@sounds}
            used={@used}
            on.enter={@focused = value}
          />
        }
      </ul>
      <div class="toolbar">
        <Keys letters={round.details.keys} field_id={@focused}/>
        if @is_complete { <FitInBrief choices={@choices} found={found}/> }
        <div class="row end">
          <button
            type="button"
            on.click={
              form.reset()
              leave()
            }
          >
            "Cancel"
          </button>
          <button class="primary">"Save"</button>
        </div>
      </div>
    </div>
    <aside>
      if @is_complete {
        <div class="card"><FitFigures choices={@choices} found={found}/></div>
        <LookAlikeList choices={@choices} words={found.test_words()}/>
      } else {
        <p class="alert warning">
          "One of the boxes has too much in it. Shorten it to see the fit."
        </p>
      }
    </aside>
  </form>
}
