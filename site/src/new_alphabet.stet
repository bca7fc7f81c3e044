// The dialogs in which a committee member starts an alphabet, afresh or as a copy.
import calls
import locale
import router
import widgets/dialog
import ../../share/alphabet { Alphabet }
import ../../share/copying { copied_to, lacking }
import ../../share/fit { most_common }
import ../../share/round { Title }
import ../../share/tally { Results }
import ../../src/alphabets
import ../../src/results
import ../../src/rounds { ShownRound }
import ./layout { Field }

pub view NewAlphabetDialog(round_id: Text, found: Results, on.close) {
  <DraftDialog
    origin="the most common letters for each sound"
    on.create={await start(round_id, Alphabet { name: value, choices: most_common(found) })}
    on.close={on.close()}
  />
}

// `round_id` is the original's round, and `closed` has those that the copy may go to.
pub view CopyDialog(round_id: Text, original: Alphabet, closed: [ShownRound], on.close) {
  var chosen_id = round_id
  live has_choice = closed.size > 1

  fn make_copy(name: Title, to: Text) {
    choices = if to == round_id {
      original.choices
    } else {
      copied_to(original.choices, await Server.results.of_round(to))
    }

    // A refusal is about that round, so it's shown under the choice, until another is made.
    await start(to, Alphabet { name, choices }) catch e {
      if e.kind is :invalid and @has_choice { fail calls.invalid(e.message, field: "round") }
      fail e
    }
  }

  <DraftDialog
    origin="the letters of “{original.name}”"
    on.create={await make_copy(value, @chosen_id)}
    on.close={on.close()}
  >
    if @has_choice {
      <label>
        "Round"
        <select name="round" value={edit @chosen_id}>
          for round in closed { <option value={round.id}>{title_and_day(round)}</option> }
        </select>
      </label>
      <div role="status">
        if closed.first_where(round => round.id == @chosen_id) is some(chosen) {
          <SoundsToCheck name={original.name} sounds={lacking(original.choices, chosen.words)}/>
        }
      </div>
    }
  </DraftDialog>
}

fn title_and_day(round: ShownRound) -> Text {
  day = locale.local_date(round.since) else return round.details.title
  "{round.details.title}, closed {locale.date(day)}"
}

view SoundsToCheck(name: Str, sounds: [Text]) {
  if not sounds.is_empty() {
    <p class="alert">
      "“{name}” lacks {locale.list(sounds.map(sound => "/{sound}/"))}, which will start as in a new alphabet. Check the letters in the editor."
    </p>
  }
}

// `origin` says in words where the letters come from, and `children` are any more fields.
view DraftDialog(origin: Str, children: view() = view() {}, on.create: Title, on.close) {
  action create(name: Title) {
    skip if running

    await on.create(name)
  }

  <dialog.Dialog aria-label="Draft an alphabet" on.close={on.close()}>
    <form on.submit={create(form)}>
      <h2>"Draft an alphabet"</h2>
      <p>"It starts with {origin}, and you can change any of them."</p>
      <Field label="What will you call it?" name="name" required autofocus autocomplete="off"/>
      children()
      <footer>
        <button type="button" on.click={on.close()}>"Cancel"</button>
        <button class="primary">"Create alphabet"</button>
      </footer>
    </form>
  </dialog.Dialog>
}

fn start(round_id: Text, alphabet: Alphabet) {
  id = await Server.alphabets.create(round_id, alphabet)
  router.push("/rounds/{round_id}/alphabets/{id}/edit")
}
