// The dialog in which a committee member starts an alphabet from what people wrote.
import router
import widgets/dialog
import ../../share/alphabet { Alphabet }
import ../../share/fit { most_common }
import ../../share/round { Title }
import ../../share/tally { Results }
import ../../src/alphabets
import ./layout { Field }

pub view NewAlphabetDialog(round_id: Text, found: Results, on.close) {
  action create(name: Title) {
    skip if running

    id = await Server.alphabets.create(round_id, Alphabet { name, choices: most_common(found) })
    open_editor(round_id, id)
  }

  // A late reply would otherwise open the editor.
  fn cancel() {
    create.stop()
    on.close()
  }

  <dialog.Dialog aria-label="Draft an alphabet" on.close={cancel()}>
    <form on.submit={create(form)}>
      <DraftFields origin="the most common letters for each sound" on.cancel={cancel()}/>
    </form>
  </dialog.Dialog>
}

// ## Also used by the dialog for a copy

// `origin` says in words where the letters come from, and `children` are any more fields.
pub view DraftFields(origin: Str, children: view(), on.cancel) {
  <h2>"Draft an alphabet"</h2>
  <p>"It starts with {origin}, and you can change any of them."</p>
  <Field label="What will you call it?" name="name" required autofocus autocomplete="off"/>
  children()
  <footer>
    <button type="button" on.click={on.cancel()}>"Cancel"</button>
    <button class="primary">"Create alphabet"</button>
  </footer>
}

pub fn open_editor(round_id: Str, id: Str) { router.push("/rounds/{round_id}/alphabets/{id}/edit") }
