// An alphabet's letters, each with a key word, as on a classroom's wall chart.
import ../../share/alphabet { Choice, pieces }
import ../../share/places { Place, in_key_word, places_by_sound, places_by_way }
import ../../share/tally { Results }
import ./lettering { NeverUsed, Tile, Written, starts_with_accent }
import ./sides { in_words }

pub view Chart(choices: [Choice], found: Results) {
  live places = places_by_sound(found)

  <ul class="cards chart">
    for choice in choices {
      decided = places_by_way(choice, @places[choice.sound])
      <li>
        <span class="sound">{choice.sound}</span>
        <Tile letters={choice.letters_of(choice.usual_way())} is_large/>
        <KeyWord choices={choices} found={found} decided={decided[choice.usual_way()]}/>
        if not choice.exceptions.is_empty() {
          <ol class="exceptions" aria-label="Exceptions for {choice.sound}">
            for way, exception in choice.exceptions {
              <li>
                <Tile letters={choice.letters_of(way)} is_large/>
                <div>
                  <span class="where">{in_words(exception.left, exception.right)}</span>
                  <KeyWord choices={choices} found={found} decided={decided[way]}/>
                </div>
              </li>
            }
          </ol>
        }
      </li>
    }
  </ul>
}

view KeyWord(choices: [Choice], found: Results, decided: [Place]) {
  shown = in_key_word(decided)

  if shown.first() is some(first) {
    word = found.words[first.word].word
    written = pieces(choices, word)
    <Written class="key-word" letters={written.join("")}>
      for i, run in runs(written, shown.map(place => place.position)) key i {
        if run.is_marked {
          <mark class.left-out={run.letters.is_empty()}>{run.letters}</mark>
        } else {
          {run.letters}
        }
      }
    </Written>
    <small>" {word.meaning}"</small>
  } else {
    <NeverUsed/>
  }
}

data Run { letters: Text, is_marked: Bool }

// An accent has no width to mark, so it stays with the letters that it sits on.
fn runs(written: [Text], marked: [Size]) -> List<Run> {
  var found = List<Run>()
  for position, letters in written {
    is_marked = marked.has(position)
    if starts_with_accent(letters)
        and edit found.last_where(run => run.letters != "") is some(base) {
      base.letters.add(letters)
      base.is_marked = base.is_marked or is_marked
    } else {
      found.push(Run { letters, is_marked })
    }
  }

  found
}

test "an accent that's a sound of its own is marked with the letter under it" {
  found = runs(["t", "a", "", "\u{301}", "n"], [each(1, 3)])
  expect found.map(run => if run.is_marked { "[{run.letters}]" } else { run.letters }).join("")
    == "t[a\u{301}]n"
}
