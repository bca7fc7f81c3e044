// How sounds are drawn, so that nobody takes one for a spelling.

pub view SoundRow(sounds: [Text]) {
  <span class="sound-row">
    for i, sound in sounds key i { <span class="sound">{sound}</span> }
  </span>
}

// A box for the letters of one sound. It stops a phone from capitalizing or correcting them.
pub view LetterBox(...input) {
  <input
    class="letter-box written"
    autocomplete="off"
    autocapitalize="off"
    autocorrect="off"
    spellcheck="false"
    ...
  />
}
