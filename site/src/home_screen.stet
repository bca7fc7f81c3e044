// The first screen, which lists the rounds.
import icons { Icon }
import ../../src/account
import ../../src/rounds { ShownRound }
import ./layout { Shell }
import ./round_forms { NewRoundDialog }
import ./round_header { StageBadge }
import ../../src/spelling

view HomeScreen() at "/" in Shell {
  live me = await Server.account.me()
  live listed = await Server.rounds.list()
  live runs_rounds = @me.allowed.has(:run_rounds)
  var is_adding = false

  if not @me.allowed.has(:take_part) {
    <Waiting/>
    return
  }
  <header>
    <hgroup>
      <h1>"Spelling rounds"</h1>
      <p>
        "Everyone spells the same words in private. The letters are counted when the round closes."
      </p>
    </hgroup>
    if @runs_rounds {
      <button class="primary" on.click={@is_adding = true}>
        <Icon name={icons.plus}/>"New round"
      </button>
    }
  </header>
  if @listed.is_empty() { <NoRounds runs_rounds={@runs_rounds}/> }
  <ul class="cards">
    for round in @listed { <RoundCard round={round}/> }
  </ul>
  if @is_adding { <NewRoundDialog on.close={@is_adding = false}/> }
}

view Waiting() {
  <div class="empty">
    <Icon name={icons.hourglass}/>
    <h1>"You're on the list"</h1>
    <p>"Tell a facilitator that you've joined. This page will open once they let you in."</p>
  </div>
}

view NoRounds(runs_rounds: Bool) {
  <div class="empty">
    <Icon name={icons.notebook_pen}/>
    <h2>"No rounds yet"</h2>
    if runs_rounds {
      <p>"Start a round, and enter the words that you'd like people to spell."</p>
    } else {
      <p>"When a facilitator opens one, its words will be here for you to spell."</p>
    }
  </div>
}

view RoundCard(round: ShownRound) {
  live own_words = Server.spelling.mine(round.id)
  live size = round.words.size.with_noun("word", "words")

  <li class="card stack">
    <h2>
      <a
        class="card-link"
        href={
          if round.stage is :closed { "/rounds/{round.id}/sounds" } else { "/rounds/{round.id}" }
        }
      >
        {round.details.title}
      </a>
    </h2>
    <StageBadge round={round}/>
    if round.stage is :open and @own_words is some(words) {
      done = words.count(own => own.is_spelled)
      <p>"You've spelled {done} of {@size}"</p>
      <progress aria-label="Words spelled" value={done} max={words.size}></progress>
    } else {
      <p>{@size}</p>
    }
  </li>
}
