// The letters that people chose for each sound.
import ../../share/places { Habit, Place, habits, places_by_sound }
import ../../share/tally { Results, Share, SoundTally, WordTally, agreement, favorites, total }
import ../../src/account
import ../../src/results
import ../../src/rounds
import ./count_row { CountRow, Forms }
import ./layout { Shell }
import ./lettering { Tile }
import ./round_header { RoundHeader }
import ./sides { in_words }

// They're in the order in which they need the committee's attention.
table Verdict | title: Str            | tone: Literal {
  divided     | "Divided"             | "danger"
  leaning     | "Leaning"             | "warning"
  agreed      | "Agreed"              | "success"
  untested    | "Nobody spelled this" | "muted"
}

fn verdict_on(tally: SoundTally) -> Verdict {
  Share { part, whole } = agreement(tally.counts)
  if whole == 0 { return :untested }
  if part * 5 >= whole * 4 { :agreed } else if part * 2 > whole { :leaning } else { :divided }
}

view SoundsScreen(id: Text, edit by_symbol: Bool = false) at "/rounds/{id}/sounds" in Shell {
  live me = await Server.account.me()
  live round = await Server.rounds.one(id)
  live found = await Server.results.of_round(id)
  live places = places_by_sound(@found)
  live ordered = if @by_symbol {
    @found.sounds
  } else {
    @found.sounds.sorted_by(it => (Int(verdict_on(it)), agreement(it.counts).percent()))
  }

  <RoundHeader round={@round} me={@me}/>
  <Summary found={@found}/>
  <div class="row">
    <p class="muted">
      "A sound is agreed if four in five of its spellings match, and leaning if over half do."
    </p>
    <div class="segmented end" role="group" aria-label="Order">
      <button aria-pressed={not @by_symbol} on.click={@by_symbol = false}>"Most divided"</button>
      <button aria-pressed={@by_symbol} on.click={@by_symbol = true}>"By symbol"</button>
    </div>
  </div>
  <ul class="cards">
    for tally in @ordered {
      <SoundCard tally={tally} places={@places[tally.sound]} words={@found.words}/>
    }
  </ul>
}

view Summary(found: Results) {
  <dl class="stats">
    <div><dt>"People who spelled"</dt><dd>"{found.speakers}"</dd></div>
    <div>
      <dt>"Words written"</dt><dd>{found.words.sum(it => total(it.counts)).with_commas()}</dd>
    </div>
    <div>
      <dt>"Sounds agreed on"</dt>
      <dd>"{found.sounds.count(it => verdict_on(it) is :agreed)} of {found.sounds.size}"</dd>
    </div>
  </dl>
}

view SoundCard(tally: SoundTally, places: [Place], words: [WordTally]) {
  live verdict = verdict_on(tally)
  live whole = total(tally.counts)
  live found = habits(tally, places)
  live most_common = favorites(tally.counts)

  <li class="card stack">
    <div class="row">
      <h2 class="sound">{tally.sound}</h2>
      <span class="badge end {@verdict.tone}">{@verdict.title}</span>
    </div>
    <div class="bars">
      for count in tally.counts {
        percent = Share { part: count.times, whole: @whole }.percent()
        <Tile letters={count.letters}/>
        <span class="track">
          <span
            class="bar"
            class.favorite={@most_common.has(count)}
            style.width="{percent}%"
          ></span>
        </span>
        <span class="figure">"{percent}% " <span class="muted">"×{count.times}"</span></span>
        if count.forms.size > 1 { <div class="under"><Forms count={count}/></div> }
      }
    </div>
    <Habits found={@found}/>
    <WordByWord sound={tally.sound} words={words}/>
  </li>
}

view Habits(found: [Habit]) {
  if found.is_empty() { return }

  <div class="habits">
    <h3>"Habits"</h3>
    <ul>
      for i, habit in found key i {
        <li>
          <Tile letters={habit.row.letters}/>
          <div>
            " {in_words(habit.left, habit.right)}, "
            <span class="muted share">
              "{habit.row.times.with_commas()} of {habit.whole.with_commas()} "
            </span>
            if habit.row.forms.size > 1 { <Forms count={habit.row}/> }
          </div>
        </li>
      }
    </ul>
  </div>
}

// People often write a sound differently at the end of a word, or beside another sound.
view WordByWord(sound: Str, words: [WordTally]) {
  <details>
    <summary aria-label="{sound}, word by word">"Word by word"</summary>
    for tally in words key tally.word.id {
      for position, counts in tally.by_sound key position {
        if tally.word.sounds.get(position) != sound { continue }
        <div class="place">
          <small class="muted">
            "{tally.word.meaning}, sound {position + 1} of {tally.by_sound.size} "
          </small>
          <CountRow counts={counts}/>
        </div>
      }
    }
  </details>
}
