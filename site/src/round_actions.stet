// What a facilitator can do to a whole round.
import calls
import icons { Icon }
import router
import widgets/dialog
import widgets/menus
import ../../src/rounds { ShownRound }
import ./round_forms { DetailsDialog }

pub view RoundActions(round: ShownRound) {
  live decision = calls.deciding_on(round)
  var is_editing = false

  action open() {
    skip if running

    detail = "Everyone can then spell its words, and you can no longer change them."
    if await dialog.confirm("Open this round?", detail: detail, accept: "Open it") {
      await Server.rounds.open(@decision.seen)
    }
  }

  action close() {
    skip if running

    detail = "Nobody can spell after this, and everyone can see the tallies. It can't be reopened."
    if await dialog.confirm("Close this round?", detail: detail, accept: "Close it") {
      await Server.rounds.close(round.id)
    }
  }

  action duplicate() {
    skip if running

    id = await Server.rounds.duplicate(round.id)
    router.push("/rounds/{id}")
  }

  action delete() {
    skip if running

    if await dialog.confirm(
      "Delete this round and its words?",
      accept: "Delete",
      is_destructive: true,
    ) {
      await Server.rounds.delete(@decision.seen)
      router.replace("/")
    }
  }

  if round.stage is :preparing {
    <button class="primary" disabled={round.words.is_empty()} on.click={open()}>
      "Open for spelling"
    </button>
  }
  if round.stage is :open {
    <button on.click={close()}><Icon name={icons.flag}/>"Close round"</button>
  }
  <menus.Menu class="icon" aria-label="Round options">
    view label() { <Icon name={icons.ellipsis}/> }
    <menus.MenuItem on.click={@is_editing = true}>"Edit details"</menus.MenuItem>
    <menus.MenuItem on.click={duplicate()}>"Copy words to a new round"</menus.MenuItem>
    if round.stage is not :closed {
      <menus.MenuItem on.click={delete()}>"Delete round"</menus.MenuItem>
    }
  </menus.Menu>
  if @is_editing {
    <DetailsDialog round={round} on.close={@is_editing = false}/>
  }
}
