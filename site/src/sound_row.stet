// A word's sounds, each in a chip, so that nobody takes them for letters.

pub view SoundRow(sounds: [Text]) {
  <span class="sound-row">
    for i, sound in sounds key i { <span class="sound">{sound}</span> }
  </span>
}
