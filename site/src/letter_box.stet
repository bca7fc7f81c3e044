// A box for the letters of one sound. It stops a phone from capitalizing or correcting them.
import editing { Draft }
import ../../share/letters { Letters }
import ./keys
import ./lettering { WrittenInput }

pub view LetterBox(edit letters: Draft<Letters>, ...WrittenInput) {
  <WrittenInput
    letters={@letters.text()}
    class="letter-box"
    value={edit @letters}
    autocomplete="off"
    autocapitalize="off"
    autocorrect="off"
    spellcheck="false"
    on.keydown.down.prevent={keys.focus_first_key()}
    ...
  />
}
