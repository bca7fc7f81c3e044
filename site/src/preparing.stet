// A round that's being prepared: its words, and the sounds that they cover.
import calls
import icons { Icon }
import extra/sortable { Sortable }
import ../../share/word { Word, inventory }
import ../../src/rounds { ShownRound }
import ../../src/words
import ./sound_row { SoundRow }
import ./word_forms { NewWordForm, WordDialog }

pub view Preparing(round: ShownRound) {
  <div class="columns">
    <div class="stack">
      if round.words.is_empty() {
        <div class="empty">
          <h2>"No words yet"</h2>
          <p>
            "Choose everyday words that cover every sound, and some pairs that differ in just one. Speakers won't see them until you open the round."
          </p>
        </div>
      } else {
        <h2>{round.words.size.with_noun("test word", "test words")}</h2>
        <WordList round={round}/>
      }
    </div>
    <div class="stack">
      <NewWordForm round_id={round.id}/>
      if not round.words.is_empty() { <Inventory listed={round.words}/> }
    </div>
  </div>
}

view WordList(round: ShownRound) {
  // This keeps a word where it was dropped until the server answers.
  var unsaved_move: sortable.Move<Text>? = none

  action move_word(move: sortable.Move<Text>) {
    queue if running

    @unsaved_move = move
    await Server.words.move(round.id, move.id, move.before)
  }

  <Sortable
    items={moved(round.words, if move_word.running { @unsaved_move } else { none })}
    id={word => word.id}
    name={word => word.meaning}
    label="Test words"
    by_handle_only
    on.move={move_word(value)}
  >
    view row(word) { <WordRow round_id={round.id} word={word}/> }
  </Sortable>
}

fn moved(listed: [Word], move: sortable.Move<Text>?) -> List<Word> {
  var ordered = listed.list()
  if move is some(latest) { latest.apply(edit ordered, word => word.id) }
  ordered
}

view WordRow(round_id: Text, word: Word) {
  live decision = calls.deciding_on(word)
  var is_editing = false

  <div class="word">
    <div class="row"><strong>{word.meaning}</strong> <SoundRow sounds={word.sounds}/></div>
    <button class="ghost icon" aria-label="Edit {word.meaning}" on.click={@is_editing = true}>
      <Icon name={icons.pencil}/>
    </button>
    <button
      class="ghost icon"
      aria-label="Remove {word.meaning}"
      on.click={await Server.words.remove(round_id, @decision.seen)}
    >
      <Icon name={icons.x}/>
    </button>
  </div>
  if @is_editing {
    <WordDialog round_id={round_id} word={word} on.close={@is_editing = false}/>
  }
}

view Inventory(listed: [Word]) {
  live sounds = inventory(listed)

  <div class="card stack">
    <hgroup>
      <h2>"{@sounds.size.with_noun("sound", "sounds")} so far"</h2>
      <p>"One that comes only once may be a slip, or may need more words."</p>
    </hgroup>
    <div class="row inventory">
      for sound in @sounds {
        times = listed.sum(word => word.sounds.count(other => other == sound))
        <span>
          <span class="sound">{sound}</span>
          <small class={if times == 1 { "warning" } else { "muted" }}>
            "×{times}"
          </small>
        </span>
      }
    </div>
  </div>
}
