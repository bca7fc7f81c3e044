// The search on Words.
import test_tabs { BrowserTab, css }
import server/scenarios { wait }
import ./account { signed_in }
import ./main { play }
import ./rounds { opened_round }
import ./spelling { spell }

// Words, in a closed round that has these words and one person's spellings of them.
fn words_screen(words: Str, spellings: [Str]) -> BrowserTab {
  admin = signed_in("admin")
  id = opened_round(admin, words)
  spell(admin, id, spellings)
  admin.send(Server.rounds.close(id))
  admin.open_tab("/rounds/{id}/words")
}

// The meanings of the words that a search finds. It has to stay in its box as it was typed.
fn found_by(tab: BrowserTab, search: Str) -> List<Text> {
  tab.type(css("input[type=search]"), search)
  wait(2s)
  expect tab.value(css("input[type=search]")) == search
  tab.texts(css("tr:has(.sound) > td:first-child"))
}

const home = "\u{9ac}\u{9be}\u{9dc}\u{9bf}"
const home_in_parts = "\u{9ac}\u{9be}\u{9a1}\u{9bc}\u{9bf}"

test "a word is found by the very characters that a speaker typed" with scenarios, test_tabs {
  play(() => {
    tab = words_screen("home = b a ɽ i\nsun = s o\nland = z a\ngive = k o", [
      "\u{9ac}|\u{9be}|\u{9dc}|\u{9bf}",
      "s|o",
      "\u{95b}|\u{93e}",
      "\u{b95}|\u{bc6}\u{bbe}",
    ])

    expect found_by(tab, home) == ["home"] and found_by(tab, home_in_parts) == ["home"]
    expect found_by(tab, "\u{95b}\u{93e}") == ["land"]
    expect found_by(tab, "\u{b95}\u{bc6}\u{bbe}") == ["give"]
  })
}

test "a word is found by its meaning, however either is encoded" with scenarios, test_tabs {
  play(() => {
    tab = words_screen("{home} = a\n{home_in_parts} = e\nsun = s o", ["a"])
    for search in [home, home_in_parts] { expect found_by(tab, search) == [home, home_in_parts] }
  })
}
