// The forms in which a facilitator enters words.
import editing { Draft }
import widgets/dialog
import ../../share/word { Word, split_sounds }
import ../../src/words { Entry }
import ./keys { Keys, phonetic_keys }
import ./layout { Field }
import ./sound_row { SoundRow }

pub view NewWordForm(round_id: Text) {
  var draft = Draft<Entry>.blank()
  var is_pasting = false

  <form
    class="card"
    edits={edit @draft}
    key={round_id}
    on.submit={
      await Server.words.add(round_id, form)
      form.reset()
      Window.focus("new-meaning")
    }
  >
    <h2>"Add a word"</h2>
    <Field
      label="Meaning"
      id="new-meaning"
      value={edit @draft.meaning}
      required
      autocomplete="off"
    />
    <SoundsField id="new-sounds" typed={edit @draft.sounds}/>
    <footer>
      <button type="button" class="ghost" on.click={@is_pasting = true}>"Paste a list"</button>
      <button>"Add word"</button>
    </footer>
  </form>
  if @is_pasting {
    <PasteDialog round_id={round_id} on.close={@is_pasting = false}/>
  }
}

pub view WordDialog(round_id: Text, word: Word, on.close) {
  var draft = Draft.of(Entry { meaning: word.meaning, sounds: word.sounds.join(" ") })

  <dialog.Dialog aria-label="Edit a word" on.close={on.close()}>
    <form
      edits={edit @draft}
      key={word.id}
      on.submit={
        await Server.words.update(round_id, word.id, form)
        on.close()
      }
    >
      <h2>"Edit a word"</h2>
      <Field label="Meaning" value={edit @draft.meaning} required autocomplete="off"/>
      <SoundsField id="edited-sounds" typed={edit @draft.sounds}/>
      <footer>
        <button type="button" on.click={on.close()}>"Cancel"</button>
        <button class="primary">"Save"</button>
      </footer>
    </form>
  </dialog.Dialog>
}

view SoundsField(id: HtmlName, edit typed: Draft<Text>) {
  live sounds = split_sounds(@typed.text())

  <Field
    label="Sounds"
    id={id}
    value={edit @typed}
    placeholder="tʃ a ŋ a"
    required
    autocomplete="off"
    autocapitalize="off"
    spellcheck="false"
  />
  <p class="row sounds-preview">
    if @sounds.is_empty() {
      <small class="muted">"Put a space between one sound and the next."</small>
    } else {
      <small class="muted">{@sounds.size.with_noun("sound", "sounds")}</small>
      <SoundRow sounds={@sounds}/>
    }
  </p>
  <Keys letters={phonetic_keys} field_id="{id}"/>
}

view PasteDialog(round_id: Text, on.close) {
  <dialog.Dialog aria-label="Paste a list of words" on.close={on.close()}>
    <form
      on.submit={
        await Server.words.add_list(round_id, form)
        on.close()
      }
    >
      <h2>"Paste a list of words"</h2>
      <div>
        <label>
          "One word on each line"
          <textarea
            name="lines"
            rows="8"
            placeholder="moon = tʃ a ŋ a\nwater = m aː"
            required
            spellcheck="false"
          ></textarea>
        </label>
      </div>
      <small class="muted">
        "You can also paste two columns of a spreadsheet: meanings, and then sounds."
      </small>
      <footer>
        <button type="button" on.click={on.close()}>"Cancel"</button>
        <button class="primary">"Add words"</button>
      </footer>
    </form>
  </dialog.Dialog>
}
