// The words that an alphabet would spell alike, with the letters under each of their sounds.
import icons { Icon }
import ../../share/alphabet { Choice, piece, spell }
import ../../share/causes { Cause, causes }
import ../../share/look_alikes { look_alikes }
import ../../share/word { Word }
import ./lettering { Written }

table explanation(cause: Cause) -> Str {
  :same_sounds         => "They sound the same too, so no alphabet can tell them apart."
  :shared_letters      => "Different sounds have the same letters."
  :unwritten_sound     => "A sound that tells them apart isn't written."
  :divided_differently => "The same letters divide into different sounds."
}

pub view LookAlikeList(choices: [Choice], words: [Word]) {
  live groups = look_alikes(choices, words).map(group => group.map(position => words[position]))

  if @groups.is_empty() {
    <p class="alert success"><Icon name={icons.check}/>"No two test words look alike."</p>
  }
  for i, group in @groups key i { <LookAlikes choices={choices} words={group}/> }
}

view LookAlikes(choices: [Choice], words: [Word]) {
  first = words.first() else return
  written = spell(choices, first)

  <div class="look-alikes">
    <h3>
      <Written
        class="spelling"
        letters={if written.is_empty() { "(nothing written)" } else { written }}
      />
    </h3>
    <ul>
      for word in words {
        <li>
          <strong>{word.meaning}</strong>
          <span class="pieces">
            for i, sound in word.sounds key i {
              <span>
                <span class="sound">{sound}</span>
                <Written letters={piece(choices, word, i)}/>
              </span>
            }
          </span>
        </li>
      }
    </ul>
    for cause in causes(choices, words) key cause { <small>{explanation(cause)}</small> }
  </div>
}
