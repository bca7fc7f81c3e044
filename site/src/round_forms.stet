// The dialogs in which a facilitator starts a round, and changes its details.
import editing { Draft }
import router
import widgets/dialog
import ../../share/round { Details }
import ../../src/rounds { ShownRound }
import ./layout { Field }
import ./lettering { WrittenInput }

pub view NewRoundDialog(on.close) {
  var draft = Draft<Details>.blank()

  <dialog.Dialog aria-label="Start a round" on.close={on.close()}>
    <form
      edits={edit @draft}
      key={1}
      on.submit={
        id = await Server.rounds.create(form)
        router.push("/rounds/{id}")
      }
    >
      <h2>"Start a round"</h2>
      <DetailFields details={edit @draft}/>
      <footer>
        <button type="button" on.click={on.close()}>"Cancel"</button>
        <button class="primary">"Create round"</button>
      </footer>
    </form>
  </dialog.Dialog>
}

pub view DetailsDialog(round: ShownRound, on.close) {
  var draft = Draft.of(round.details)

  <dialog.Dialog aria-label="Round details" on.close={on.close()}>
    <form
      edits={edit @draft}
      key={round.id}
      on.submit={
        await Server.rounds.describe(round.id, form)
        on.close()
      }
    >
      <h2>"Round details"</h2>
      <DetailFields details={edit @draft}/>
      <footer>
        <button type="button" on.click={on.close()}>"Cancel"</button>
        <button class="primary">"Save"</button>
      </footer>
    </form>
  </dialog.Dialog>
}

view DetailFields(edit details: Draft<Details>) {
  <Field label="Title" value={edit @details.title} required autofocus/>
  <div>
    <label>
      "A message for the speakers" <textarea value={edit @details.instructions}></textarea>
    </label>
  </div>
  <div>
    <div>
      <label>
        "Extra letters" <WrittenInput letters={@details.keys.text()} value={edit @details.keys}/>
      </label>
    </div>
    <small class="muted">
      "Speakers get a button for each of these, and for the common accents. Put spaces between them."
    </small>
  </div>
}
