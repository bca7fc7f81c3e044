// Where a speaker spells one word, sound by sound.
import editing { Draft }
import icons { Icon }
import router
import widgets/dialog
import ../../share/letters { Spelling, is_unwritten }
import ../../src/rounds { ShownRound }
import ../../src/spelling { OwnWord }
import ./keys { Keys, keyboard_advice }
import ./layout { Shell }
import ./letter_box { LetterBox }
import ./lettering { Written }

view SpellScreen(id: Text, number: u16) at "/rounds/{id}/spell/{number}" in Shell {
  live round = await Server.rounds.one(id)
  live words = await Server.spelling.mine(id)

  fn go_on() {
    if number < @words.size {
      router.push("/rounds/{id}/spell/{Int(number) + 1}")
    } else {
      router.push("/rounds/{id}")
    }
  }

  <title>{@round.details.title}</title>
  <div class="stack sheet">
    <div class="row">
      <a class="back" href="/rounds/{id}"><Icon name={icons.arrow_left}/>"All my words"</a>
      <span class="muted end">"Word {number} of {@words.size}"</span>
    </div>
    <progress
      aria-label="Words spelled"
      value={@words.count(own => own.is_spelled)}
      max={@words.size}
    ></progress>
    if @round.stage is not :open {
      <p class="alert warning">"This round isn't open, so nothing more can be saved."</p>
    }
    if @words.get(Int(number) - 1) is some(own) {
      <SpellingForm round={@round} own={own} on.done={go_on()}/>
    } else {
      <p class="empty">"This round has no such word."</p>
    }
  </div>
}

view SpellingForm(round: ShownRound, own: OwnWord, on.done) {
  var draft = Draft.of(own.spelling)
  var focused = 0
  live typed: List<Text> = @draft.map(letters => letters.text())

  <form
    class="card"
    edits={edit @draft}
    key={own.word.id}
    on.submit={
      if not await blanks_are_meant(own.word.sounds, @typed) { return }
      await Server.spelling.save(round.id, own.word.id, form)
      await on.done()
    }
  >
    <hgroup>
      <p>"How would you spell the word for"</p>
      <h1>"“{own.word.meaning}”"</h1>
    </hgroup>
    <div class="boxes">
      for i, _ in @draft key i {
        sound = own.word.sounds.get(i) else continue
        <label>
          <span class="sound">{sound}</span>
          <LetterBox
            id="letters-{i}"
            aria-label="Sound {i + 1}, {sound}"
            letters={edit @draft[i]}
            autofocus={i == 0}
            on.focus={@focused = i}
            on.keydown.enter={
              if i + 1 < @typed.size {
                event.prevent_default()
                Window.focus("letters-{i + 1}")
              }
            }
          />
        </label>
      }
    </div>
    <output aria-label="Your spelling">
      <Written class="spelling" letters={@typed.join("")}/>
    </output>
    <Keys letters={round.details.keys} field_id="letters-{@focused}"/>
    <small class="muted">
      "Type one or more letters under each sound, and press an accent after its letter. If you wouldn't write a sound, leave its box empty."
      <span class="wide-only">" {keyboard_advice}"</span>
    </small>
    <footer>
      <button type="button" class="ghost" on.click={on.done()}>"Skip"</button>
      <button class="primary" disabled={round.stage is not :open}>"Save and go on"</button>
    </footer>
  </form>
}

// An empty box is counted as a choice, so this makes sure that it wasn't just missed.
fn blanks_are_meant(sounds: [Text], typed: [Text]) -> Bool {
  var blanks = List<Text>()
  for i, sound in sounds {
    if typed.get(i) is some(letters) and is_unwritten(letters) { blanks.push("/{sound}/") }
  }

  // If every box is empty, the server refuses the spelling and says why.
  if blanks.is_empty() or blanks.size == sounds.size { return true }
  await dialog.confirm(
    "Write nothing for {blanks.join(" and ")}?",
    detail: "That's fine, if it's how you would spell this word.",
    accept: "Yes, save it",
    decline: "Go back",
  )
}
