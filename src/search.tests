// The search on Words.
import test_tabs { BrowserTab, css }
import text_search
import unicode
import server/scenarios { wait }
import ./account { signed_in }
import ./helpers/steps { closed_round }
import ./main { play }
import ./people { invited }

// Words, in a closed round that has these words and one person's spellings of them.
fn words_screen(words: Str, spellings: [Str]) -> BrowserTab {
  admin = signed_in("admin")
  admin.open_tab("/rounds/{closed_round(admin, words, spellings)}/words")
}

// The meanings of the words that a search finds. It has to stay in its box as it was typed.
fn found_by(tab: BrowserTab, search: Str) -> List<Text> {
  tab.type(css("input[type=search]"), search)
  wait(2s)
  expect tab.value(css("input[type=search]")) == search
  shown(tab)
}

fn shown(tab: BrowserTab) -> List<Text> { tab.texts(css("tr:has(.sound) > td:first-child")) }

test "a word is found by its sounds or spellings, even in a hidden column, but not by its agreement"
    with scenarios, test_tabs {
  play(() => {
    (admin, (ann, _), (bo, _)) = (signed_in("admin"), invited("ann"), invited("bo"))
    id = closed_round(admin, "moon = a ŋ a\nwater = m aː", ["a|ng|a", "m|aa"], others: [
      (ann, ["a|ng|a"]),
      (bo, ["a|n|a"]),
    ])

    tab = admin.open_tab("/rounds/{id}/words")
    for search in ["ŋa", "aŋa", "ANGA", "nga moon"] { expect found_by(tab, search) == ["moon"] }
    for search in ["maa", "maː"] { expect found_by(tab, search) == ["water"] }
    for search in ["anga water", "67"] { expect found_by(tab, search).is_empty() }

    tab.click("Columns")
    tab.click(css("label", text: "As written"))
    tab.press("escape")
    expect found_by(tab, "ANGA") == ["moon"] and tab.count(css(".tile")) == 0
  })
}

const home = "\u{9ac}\u{9be}\u{9dc}\u{9bf}"
const home_in_parts = "\u{9ac}\u{9be}\u{9a1}\u{9bc}\u{9bf}"

test "a word is found by the very characters that a speaker typed" with scenarios, test_tabs {
  play(() => {
    tab = words_screen("home = b a ɽ i\nsun = s o\nland = z a\ngive = k o", [
      "\u{9ac}|\u{9be}|\u{9dc}|\u{9bf}",
      "s|o",
      "\u{95b}|\u{93e}",
      "\u{b95}|\u{bc6}\u{bbe}",
    ])

    expect found_by(tab, home) == ["home"] and found_by(tab, home_in_parts) == ["home"]
    expect found_by(tab, "{home} HOM {home_in_parts}") == ["home"]
    expect found_by(tab, "{home} sun").is_empty()
    expect found_by(tab, "\u{95b}\u{93e}") == ["land"]
    expect found_by(tab, "\u{b95}\u{bc6}\u{bbe}") == ["give"]
  })
}

test "a word is found by its meaning, however either is encoded" with scenarios, test_tabs {
  play(() => {
    tab = words_screen("{home} = a\n{home_in_parts} = e\nsun = s o", ["a"])
    for search in [home, home_in_parts] { expect found_by(tab, search) == [home, home_in_parts] }
  })
}

test "a search ignores case and accents, and takes its words from any of the columns"
    with scenarios, test_tabs {
  play(() => {
    tab = words_screen("home = b a\n1.5 cups = s o\n\u{439} = j", ["{home}|", "\u{e9}|'"])
    for search in ["HOME", "ba", "hom {home_in_parts}"] { expect found_by(tab, search) == ["home"] }

    for search in ["E\u{2019}", "1,5"] { expect found_by(tab, search) == ["1.5 cups"] }

    // The last two leave out a dot and a breve that make other letters.
    for search in ["cups {home_in_parts}", "homeba", "100", "\u{9a1}\u{9bf}", "\u{438}"] {
      expect found_by(tab, search).is_empty()
    }
  })
}

test "what a search finds can be paged and sorted, and Reset brings back the rest"
    with scenarios, test_tabs {
  play(() => {
    meanings = List.filled_by(27, n => "{home_in_parts} {n + 10}")
    tab = words_screen("sun = s\n{meanings.map(it => "{it} = a").join("\n")}", ["s"])
    expect found_by(tab, home) == meanings[..25]
    tab.click("Next page")
    expect shown(tab) == meanings[25..]
    for _ in 0..2 { tab.click("Meaning") }
    expect shown(tab) == meanings.reversed()[..25]
    tab.click("Reset")
    expect tab.value(css("input[type=search]")) == "" and tab.is_visible("1–25 of 28")
  })
}

// Each is typed in a way that normalizing changes. The last four have two marks on one letter.
table Sample | typed: Str {
  punjabi    | "\u{a36}\u{a3e}"
  tamil      | "\u{b95}\u{bc6}\u{bbe}"
  tibetan    | "\u{f43}\u{f73}"
  korean     | "\u{d558}\u{11ab}\u{1100}\u{1173}"
  japanese   | "\u{304b}\u{3099}\u{304e}"
  greek      | "\u{1f00}\u{301}\u{3c1}"
  click      | "a\u{2260}"
  cyrillic   | "\u{43c}\u{438}\u{306}\u{323}"
  burmese    | "\u{1004}\u{103a}\u{1037}\u{1000}"
  thai       | "\u{e01}\u{e48}\u{e38}\u{e21}"
  hindi      | "\u{91c}\u{94d}\u{93c}\u{92f}"
}

fn encodings(text: Str) -> List<Text> { [text, unicode.nfc(text), unicode.nfd(text)] }

test "any part of a spelling or a meaning finds it, however each is encoded"
    with scenarios, test_tabs {
  set_time_limit(5m)
  play(() => {
    forms = encodings(each(Sample.all).typed)
    meanings = forms.map(form => "{form} = 1") + List.filled(3, Text("2 = 2")) + ["3 = 3"]
    tab = words_screen(meanings.join("\n"), ["", "", "", forms[0], forms[1], forms[2], "3"])
    var searches = Set<Text>()
    for form in forms {
      edges = unicode.char_indices("{form} ").map(it => it.0)
      for i, end in edges {
        for start in edges[..i] {
          for search in encodings(form[start..end]) { searches.add(search) }
        }
      }
    }

    // A search for just an accent asks for nothing, so it finds the seventh word too.
    for search in searches {
      expect (search, found_by(tab, search).size)
        == (search, if text_search.fold(search).is_empty() { 7 } else { 6 })
    }
  })
}
