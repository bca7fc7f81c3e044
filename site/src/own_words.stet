// A speaker's list of a round's words, with what they've written for each.
import icons { Icon }
import ../../src/rounds { ShownRound }
import ../../src/spelling { OwnWord }
import ./lettering { Written }
import ./sound_row { SoundRow }

pub view OwnWords(round: ShownRound, words: [OwnWord]) {
  if round.stage is :open { <Invitation round={round} words={words}/> }
  <ul class="cards own-words">
    for position, own in words key own.word.id {
      <li class="card" class.spelled={own.is_spelled}>
        if round.stage is :open {
          <a class="card-link" href="/rounds/{round.id}/spell/{position + 1}">{own.word.meaning}</a>
        } else {
          <span>{own.word.meaning}</span>
        }
        if own.is_spelled {
          <p><Written class="spelling" letters={own.spelling.join("")}/></p>
        } else {
          <p class="muted">"Not spelled"</p>
        }
        <SoundRow sounds={own.word.sounds}/>
      </li>
    }
  </ul>
}

view Invitation(round: ShownRound, words: [OwnWord]) {
  live done = words.count(own => own.is_spelled)

  <div class="card stack">
    <div class="row">
      <h2>"You've spelled {@done} of {words.size.with_noun("word", "words")}"</h2>
      if words.find_where(own => not own.is_spelled) is some(position) {
        <a class="button primary end" href="/rounds/{round.id}/spell/{position + 1}">
          if @done == 0 { "Start spelling" } else { "Keep spelling" }
        </a>
      } else {
        <p class="success end">"Thank you! You can change any word until the round closes."</p>
      }
    </div>
    <progress aria-label="Words spelled" value={@done} max={words.size}></progress>
    if not round.details.instructions.is_blank() {
      <p class="note">{round.details.instructions}</p>
    }
    <p class="muted privacy">
      <Icon name={icons.lock}/>
      "There are no wrong answers. Nobody sees what you write until the round closes, and then it's shown without your name. If only a few people spell a word, others may be able to guess who wrote it."
    </p>
  </div>
}
