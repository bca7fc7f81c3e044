// The dialog in which a committee member copies an alphabet, to its own round or another.
import calls
import locale
import unicode
import widgets/dialog
import ../../share/alphabet { Alphabet, Choice }
import ../../share/copying { Loss, copied_to, lacking, losses }
import ../../share/round { Title }
import ../../src/alphabets
import ../../src/results
import ../../src/rounds { ShownRound }
import ./lettering { Tile }
import ./new_alphabet { DraftFields, open_editor }
import ./sides { in_words }

pub view CopyDialog(round_id: Text, original: Alphabet, on.close) {
  var chosen_id = round_id
  live listed = Server.rounds.list()
  live closed = (@listed else []).filter(round => round.stage is :closed)
  live asks_for_round = @closed.size > 1

  action create(name: Title) {
    skip if running

    to = copy @chosen_id
    alphabet = Alphabet { name, choices: await choices_in(to) }

    // A refusal is about that round, so it's shown under the choice, until another is made.
    id = await Server.alphabets.create(to, alphabet) catch e {
      if e.kind is :invalid and @asks_for_round { fail calls.invalid(e.message, field: "round") }
      fail e
    }

    open_editor(to, id)
  }

  // The original's own round has just its sounds, so there's no need to wait for the tallies.
  fn choices_in(to: Str) -> List<Choice> {
    if to == round_id { return original.choices }
    copied_to(original.choices, await Server.results.of_round(to))
  }

  // The copy may still be waiting for its round's tallies, and would otherwise be made afterward.
  fn cancel() {
    create.stop()
    on.close()
  }

  <dialog.Dialog aria-label="Draft an alphabet" on.close={cancel()}>
    <form on.submit={create(form)}>
      <DraftFields origin="the letters of “{original.name}”" on.cancel={cancel()}>
        if @asks_for_round {
          <RoundChoice chosen_id={edit @chosen_id} offered={@closed} choices={original.choices}/>
        }
      </DraftFields>
    </form>
  </dialog.Dialog>
}

view RoundChoice(edit chosen_id: Text, offered: [ShownRound], choices: [Choice]) {
  live chosen = offered.first_where(round => round.id == @chosen_id)
    else panic("a closed round is never deleted")
  live to_check = lacking(choices, @chosen.words).map(sound => "/{sound}/")
  live lost = losses(choices, @chosen.words)

  <label>
    "Round"
    <select name="round" value={edit @chosen_id}>
      for round in offered { <option value={round.id}>{title_and_day(round)}</option> }
    </select>
  </label>
  <div role="status">
    if not @to_check.is_empty() {
      <p class="alert">
        "The original lacks {locale.list(@to_check)}, which will start as in a new alphabet. Check the letters in the editor."
      </p>
    }
    if not @lost.is_empty() { <LossList lost={@lost}/> }
  </div>
}

view LossList(lost: [Loss]) {
  <div class="alert warning losses">
    "Some exceptions name sounds that this round lacks, so the copy won't keep them whole."
    <ul>
      for i, Loss { sound, exception, kept } in lost key i {
        <li>
          <Tile letters={unicode.trim(exception.letters)}/>
          " for /{sound}/, {in_words(exception.left, exception.right)}, "
          if kept is some(narrowed) {
            "becomes just {in_words(narrowed.left, narrowed.right)}."
          } else {
            "is left out."
          }
        </li>
      }
    </ul>
  </div>
}

fn title_and_day(round: ShownRound) -> Text {
  day = locale.local_date(round.since) else return round.details.title
  "{round.details.title}, closed {locale.date(day)}"
}
