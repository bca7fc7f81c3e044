// One candidate alphabet, laid out to be read or printed for a meeting.
import calls
import icons { Icon }
import router
import widgets/dialog
import widgets/menus
import ../../share/alphabet { spell }
import ../../src/alphabets { ShownCandidate }
import ../../src/results
import ./chart { Chart }
import ./copy_dialog { CopyDialog }
import ./fit_figures { FitFigures }
import ./layout { Shell }
import ./lettering { Written }
import ./look_alike_list { LookAlikeList }

view AlphabetScreen(round_id: Text, id: Text) at "/rounds/{round_id}/alphabets/{id}" in Shell {
  live candidate = await Server.alphabets.one(round_id, id)
  live found = await Server.results.of_round(round_id)
  live shown = @candidate.alphabet
  live words = @found.test_words()

  <title>{@shown.name}</title>
  <nav>
    <a class="back" href="/rounds/{round_id}/alphabets">
      <Icon name={icons.arrow_left}/>"All alphabets"
    </a>
  </nav>
  <header>
    <hgroup>
      <h1>{@shown.name}</h1>
      <p>"A candidate alphabet by {@candidate.author}"</p>
    </hgroup>
    <Actions round_id={round_id} candidate={@candidate}/>
  </header>
  if not @shown.note.is_blank() { <p class="note">{@shown.note}</p> }
  <div class="beside">
    <div class="stack">
      <h2>"The letters"</h2>
      <Chart choices={@shown.choices} found={@found}/>
      <h2 class="later">"The test words in this alphabet"</h2>
      <ul class="word-list">
        for word in @words {
          <li>
            <Written class="spelling" letters={spell(@shown.choices, word)}/>
            <span class="muted">" {word.meaning}"</span>
          </li>
        }
      </ul>
    </div>
    <aside class="stack">
      <h2>"How it fits"</h2>
      <div class="card"><FitFigures choices={@shown.choices} found={@found}/></div>
      <LookAlikeList choices={@shown.choices} words={@words}/>
    </aside>
  </div>
}

view Actions(round_id: Text, candidate: ShownCandidate) {
  live decision = calls.deciding_on(candidate.alphabet)
  var is_copying = false

  action delete() {
    skip if running

    if await dialog.confirm("Delete this alphabet?", accept: "Delete", is_destructive: true) {
      await Server.alphabets.delete(round_id, candidate.id, @decision.seen)
      router.replace("/rounds/{round_id}/alphabets")
    }
  }

  <div class="row actions">
    if candidate.may_change {
      <a class="button primary" href="/rounds/{round_id}/alphabets/{candidate.id}/edit">
        "Change letters"
      </a>
    }
    <button on.click={@is_copying = true}><Icon name={icons.copy_plus}/>"Make a copy"</button>
    <menus.Menu class="icon" aria-label="Alphabet options">
      view label() { <Icon name={icons.ellipsis}/> }
      <menus.MenuItem on.click={Window.print()}>"Print"</menus.MenuItem>
      if candidate.may_change {
        <menus.MenuItem on.click={delete()}>"Delete alphabet"</menus.MenuItem>
      }
    </menus.Menu>
  </div>
  if @is_copying {
    <CopyDialog round_id={round_id} original={candidate.alphabet} on.close={@is_copying = false}/>
  }
}
