// The dialog in which a committee member starts an alphabet.
import calls
import locale
import router
import unicode
import widgets/dialog
import ../../share/alphabet { Alphabet, Choice }
import ../../share/copying { Loss, copied_to, lacking, losses }
import ../../share/round { Title }
import ../../src/alphabets
import ../../src/results
import ../../src/rounds { ShownRound }
import ./layout { Field }
import ./lettering { Tile }
import ./sides { in_words }

// `choices` are for this round, and `origin` says in words where they came from. A copy may go to
// any of the `offered` rounds instead.
pub view NewAlphabetDialog(
  round_id: Text,
  choices: List<Choice>,
  origin: Str,
  offered: List<ShownRound> = [],
  on.close,
) {
  var chosen_id = round_id
  live has_choice = offered.size > 1

  action create(name: Title) {
    skip if running

    to = copy @chosen_id
    alphabet = Alphabet {
      name,
      choices: if to == round_id {
        choices
      } else {
        copied_to(choices, await Server.results.of_round(to))
      },
    }

    // A refusal is about that round, so it's shown under the choice, until another is made.
    id = await Server.alphabets.create(to, alphabet) catch e {
      if e.kind is :invalid and @has_choice { fail calls.invalid(e.message, field: "round") }
      fail e
    }

    router.push("/rounds/{to}/alphabets/{id}/edit")
  }

  // A copy may still be waiting for its round's tallies, and would otherwise be made afterward.
  fn cancel() {
    create.stop()
    on.close()
  }

  <dialog.Dialog aria-label="Draft an alphabet" on.close={cancel()}>
    <form on.submit={create(form)}>
      <h2>"Draft an alphabet"</h2>
      <p>"It starts with {origin}, and you can change any of them."</p>
      <Field label="What will you call it?" name="name" required autofocus autocomplete="off"/>
      if @has_choice {
        <RoundChoice chosen_id={edit @chosen_id} offered={offered} choices={choices}/>
      }
      <footer>
        <button type="button" on.click={cancel()}>"Cancel"</button>
        <button class="primary">"Create alphabet"</button>
      </footer>
    </form>
  </dialog.Dialog>
}

pub view CopyDialog(round_id: Text, original: Alphabet, on.close) {
  live listed = Server.rounds.list()

  <NewAlphabetDialog
    round_id={round_id}
    choices={original.choices}
    origin="the letters of “{original.name}”"
    offered={(@listed else []).filter(round => round.stage is :closed)}
    on.close={on.close()}
  />
}

view RoundChoice(edit chosen_id: Text, offered: [ShownRound], choices: [Choice]) {
  live chosen = offered.first_where(round => round.id == @chosen_id)
    else panic("a closed round is never deleted")
  live to_check = lacking(choices, @chosen.words).map(sound => "/{sound}/")
  live lost = losses(choices, @chosen.words)

  <label>
    "Round"
    <select name="round" value={edit @chosen_id}>
      for round in offered { <option value={round.id}>{title_and_day(round)}</option> }
    </select>
  </label>
  <div role="status">
    if not @to_check.is_empty() {
      <p class="alert">
        "The original lacks {locale.list(@to_check)}, which will start as in a new alphabet. Check the letters in the editor."
      </p>
    }
    if not @lost.is_empty() { <LossList lost={@lost}/> }
  </div>
}

view LossList(lost: [Loss]) {
  <div class="alert warning losses">
    "Some exceptions name sounds that this round lacks, so the copy won't keep them whole."
    <ul>
      for i, Loss { sound, exception, kept } in lost key i {
        <li>
          <Tile letters={unicode.trim(exception.letters)}/>
          " for /{sound}/, {in_words(exception.left, exception.right)}, "
          if kept is some(narrowed) {
            "becomes just {in_words(narrowed.left, narrowed.right)}."
          } else {
            "is left out."
          }
        </li>
      }
    </ul>
  </div>
}

fn title_and_day(round: ShownRound) -> Text {
  day = locale.local_date(round.since) else return round.details.title
  "{round.details.title}, closed {locale.date(day)}"
}
