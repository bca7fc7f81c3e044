// The dialog in which a committee member starts an alphabet.
import router
import widgets/dialog
import ../../share/alphabet { Alphabet, Choice }
import ../../share/round { Title }
import ../../src/alphabets
import ./layout { Field }

// `origin` says in words where `choices` came from.
pub view NewAlphabetDialog(round_id: Text, choices: List<Choice>, origin: Str, on.close) {
  action create(name: Title) {
    skip if running

    id = await Server.alphabets.create(round_id, Alphabet { name, choices })
    router.push("/rounds/{round_id}/alphabets/{id}/edit")
  }

  <dialog.Dialog aria-label="Draft an alphabet" on.close={on.close()}>
    <form on.submit={create(form)}>
      <h2>"Draft an alphabet"</h2>
      <p>"It starts with {origin}, and you can change any of them."</p>
      <Field label="What will you call it?" name="name" required autofocus autocomplete="off"/>
      <footer>
        <button type="button" on.click={on.close()}>"Cancel"</button>
        <button class="primary">"Create alphabet"</button>
      </footer>
    </form>
  </dialog.Dialog>
}
