// A round's first screen, which follows it from one stage to the next.
import ../../src/account
import ../../src/rounds
import ../../src/spelling
import ./layout { Shell }
import ./own_words { OwnWords }
import ./preparing { Preparing }
import ./round_header { RoundHeader }

view RoundScreen(id: Text) at "/rounds/{id}" in Shell {
  live me = await Server.account.me()
  live round = await Server.rounds.one(id)
  live words = await Server.spelling.mine(id)

  <RoundHeader round={@round} me={@me}/>
  if @round.stage is :preparing {
    <Preparing round={@round}/>
  } else {
    <OwnWords round={@round} words={@words}/>
  }
}
