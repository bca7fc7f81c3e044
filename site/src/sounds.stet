// How sounds are drawn, so that nobody takes one for a spelling.

pub view SoundRow(sounds: [Text]) {
  <span class="sound-row">
    for i, sound in sounds key i { <span class="sound">{sound}</span> }
  </span>
}
