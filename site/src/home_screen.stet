// The first screen, which lists the rounds.
import icons { Icon }
import ../../share/round { Stage }
import ../../share/word { inventory }
import ../../src/account
import ../../src/people
import ../../src/rounds { ShownRound }
import ../../src/spelling
import ./layout { Shell }
import ./people_screen { is_waiting }
import ./round_forms { NewRoundDialog }
import ./round_header { StageBadge }
import ./sound_row { SoundRow }

view HomeScreen() at "/" in Shell {
  live me = await Server.account.me()
  live listed = await Server.rounds.list()
  live runs_rounds = @me.allowed.has(:run_rounds)
  var is_adding = false

  if not @me.allowed.has(:take_part) {
    <Waiting/>
    return
  }
  <header>
    <hgroup>
      <h1>"Spelling rounds"</h1>
      <p>
        "Everyone spells the same words in private. The letters are counted when the round closes."
      </p>
    </hgroup>
    if @runs_rounds {
      <button class="primary" on.click={@is_adding = true}>
        <Icon name={icons.plus}/>"New round"
      </button>
    }
  </header>
  if @runs_rounds { <Newcomers/> }
  if @listed.is_empty() { <NoRounds runs_rounds={@runs_rounds}/> }
  <ul class="cards">
    for round in @listed.sorted_by(it => it.stage is not :open) { <RoundCard round={round}/> }
  </ul>
  if @is_adding { <NewRoundDialog on.close={@is_adding = false}/> }
}

view Waiting() {
  <div class="empty">
    <Icon name={icons.hourglass}/>
    <h1>"You're on the list"</h1>
    <p>"Tell a facilitator that you've joined. This page will open once they let you in."</p>
  </div>
}

view NoRounds(runs_rounds: Bool) {
  <div class="empty">
    <Icon name={icons.notebook_pen}/>
    <h2>"No rounds yet"</h2>
    if runs_rounds {
      <p>"Start a round, and enter the words that you'd like people to spell."</p>
    } else {
      <p>"When a facilitator opens one, its words will be here for you to spell."</p>
    }
  </div>
}

view Newcomers() {
  live everyone = Server.people.list()
  live waiting = (@everyone else []).count(person => is_waiting(person))

  if @waiting > 0 {
    <p class="alert warning">
      <Icon name={icons.user_plus}/>
      <a href="/people">"{@waiting.with_noun("person is", "people are")} waiting to be let in"</a>
    </p>
  }
}

table next_step(stage: Stage) -> Str {
  :preparing => "Enter the words"
  :open      => "Spell the words"
  :closed    => "See what people wrote"
}

view RoundCard(round: ShownRound) {
  live sounds = inventory(round.words)

  <li class="card">
    <hgroup>
      <h2>
        <a
          class="card-link"
          href={
            if round.stage is :closed { "/rounds/{round.id}/sounds" } else { "/rounds/{round.id}" }
          }
        >
          {round.details.title}
        </a>
      </h2>
      <StageBadge round={round}/>
    </hgroup>
    <SoundRow sounds={@sounds}/>
    if round.stage is :open {
      <OwnProgress round_id={round.id}/>
    } else {
      <p>
        "{round.words.size.with_noun("word", "words")}, {@sounds.size.with_noun("sound", "sounds")}"
      </p>
    }
    <p class="next-step">{next_step(round.stage)}<Icon name={icons.arrow_right}/></p>
  </li>
}

view OwnProgress(round_id: Text) {
  live own_words = Server.spelling.mine(round_id)

  if @own_words is some(words) {
    done = words.count(own => own.is_spelled)
    <p>"You've spelled {done} of {words.size.with_noun("word", "words")}"</p>
    <progress aria-label="Words spelled" value={done} max={words.size}></progress>
  }
}
