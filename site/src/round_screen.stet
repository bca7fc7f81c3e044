// A round's first screen, which follows it from one stage to the next.
import ../../src/account
import ../../src/rounds
import ./layout { Shell }
import ./preparing { Preparing }
import ./round_header { RoundHeader }

view RoundScreen(id: Text) at "/rounds/{id}" in Shell {
  live me = await Server.account.me()
  live round = await Server.rounds.one(id)

  <RoundHeader round={@round} me={@me}/>
  <Preparing round={@round}/>
}
