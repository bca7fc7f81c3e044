// The top of each of a round's screens.
import locale
import router
import ../../share/round { Stage }
import ../../src/account { Me }
import ../../src/rounds { ShownRound }
import ./round_actions { RoundActions }

table Part  | title: Str {
  sounds    | "Sounds"
  words     | "Words"
  alphabets | "Alphabets"
  own       | "My spellings"
  progress  | "Progress"
}

fn parts_for(stage: Stage, me: Me) -> List<Part> {
  Part.all.filter(part => match part {
    :sounds | :words => stage is :closed
    :alphabets => stage is :closed and me.allowed.has(:draft_alphabets)
    :own => true
    :progress => stage is not :preparing and me.allowed.has(:run_rounds)
  })
}

pub view RoundHeader(round: ShownRound, me: Me) {
  live parts = parts_for(round.stage, me)

  <title>{round.details.title}</title>
  <header>
    <hgroup>
      <h1>{round.details.title}</h1>
      <StageBadge round={round}/>
    </hgroup>
    if me.allowed.has(:run_rounds) { <RoundActions round={round}/> }
  </header>
  if @parts.size > 1 {
    <nav class="round-nav" aria-label="This round">
      for part in @parts key part {
        <a
          href={if part is :own { "/rounds/{round.id}" } else { "/rounds/{round.id}/{part.name}" }}
          aria-current={if (router.segments().get(2) else "own") == part.name { "page" }}
        >
          {part.title}
        </a>
      }
    </nav>
  }
}

pub view StageBadge(round: ShownRound) {
  <p class="row">
    match round.stage {
      :preparing => <span class="badge warning">"Being prepared"</span>
      :open => <span class="badge success">"Open for spelling"</span>
      :closed => <span class="badge">"Closed"</span>
    }
    if locale.local_date(round.since) is some(day) {
      <small class="muted">"since {locale.date(day)}"</small>
    }
  </p>
}
