// The top of each of a round's screens.
import icons { Icon }
import locale
import widgets/menus
import ../../src/account { Me }
import ../../src/rounds { ShownRound }
import ./round_forms { DetailsDialog }

pub view RoundHeader(round: ShownRound, me: Me) {
  <title>{round.details.title}</title>
  <header>
    <hgroup>
      <h1>{round.details.title}</h1>
      <StageBadge round={round}/>
    </hgroup>
    if me.allowed.has(:run_rounds) { <RoundMenu round={round}/> }
  </header>
}

pub view StageBadge(round: ShownRound) {
  <p class="row">
    match round.stage {
      :preparing => <span class="badge warning">"Being prepared"</span>
      :open => <span class="badge success">"Open for spelling"</span>
      :closed => <span class="badge">"Closed"</span>
    }
    if locale.local_date(round.since) is some(day) {
      <small class="muted">"since {locale.date(day)}"</small>
    }
  </p>
}

view RoundMenu(round: ShownRound) {
  var is_editing = false

  <menus.Menu class="icon" aria-label="Round options">
    view label() { <Icon name={icons.ellipsis}/> }
    <menus.MenuItem on.click={@is_editing = true}>"Edit details"</menus.MenuItem>
  </menus.Menu>
  if @is_editing {
    <DetailsDialog round={round} on.close={@is_editing = false}/>
  }
}
