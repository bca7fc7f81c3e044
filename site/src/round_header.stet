// The top of each of a round's screens.
import locale
import ../../src/account { Me }
import ../../src/rounds { ShownRound }
import ./round_actions { RoundActions }

pub view RoundHeader(round: ShownRound, me: Me) {
  <title>{round.details.title}</title>
  <header>
    <hgroup>
      <h1>{round.details.title}</h1>
      <StageBadge round={round}/>
    </hgroup>
    if me.allowed.has(:run_rounds) { <RoundActions round={round}/> }
  </header>
}

pub view StageBadge(round: ShownRound) {
  <p class="row">
    match round.stage {
      :preparing => <span class="badge warning">"Being prepared"</span>
      :open => <span class="badge success">"Open for spelling"</span>
      :closed => <span class="badge">"Closed"</span>
    }
    if locale.local_date(round.since) is some(day) {
      <small class="muted">"since {locale.date(day)}"</small>
    }
  </p>
}
