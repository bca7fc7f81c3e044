// Which way spellings and letters read.
import test_tabs { BrowserTab, css }
import server/scenarios { TestClient, becomes_true }
import ../share/helpers { alphabet_of, exception, with_exceptions }
import ./account { signed_in }
import ./helpers/screens { new_alphabet, spellings }
import ./helpers/steps { close_round, closed_round, downloaded, draft, opened_round, spell }
import ./main { play }
import ./people { invited }

const alef = "\u{627}"
const beh = "\u{628}"
const bet = "\u{5d1}"
const yod = "\u{5d9}"
const tsadi = "\u{5e5}"

fn from_right(tab: BrowserTab, selector: Str) -> List<Text> {
  tab.texts(css("{selector}:dir(rtl)"))
}

// The page of an alphabet for "up", /ʔ a b/, and "father", /a b ʔ/.
fn up_and_father(admin: TestClient, letters: Str) -> BrowserTab {
  id = closed_round(admin, "up = ʔ a b\nfather = a b ʔ", ["'|a|b"])
  admin.open_tab("/rounds/{id}/alphabets/{draft(admin, id, alphabet_of("Ours", letters))}")
}

// Whether the apostrophe, which is marked in the chart's last key word, is in that word's right
// half.
fn is_mark_on_right(tab: BrowserTab) -> Bool {
  word = tab.bounding_box(css(".chart > li:last-child .key-word"))
  tab.bounding_box(css(".chart > li:last-child mark")).x > word.x + word.width / 2.0
}

test "an Arabic word's first apostrophe is on its right, whichever apostrophe it is"
    with scenarios, test_tabs {
  set_time_limit(2m)
  play(() => {
    stop = each("'", "\u{2019}", "\u{2bc}")
    tab = up_and_father(signed_in("admin"), "a={alef},b={beh},ʔ={stop}")
    (up, father) = ("{stop}{alef}{beh}", "{alef}{beh}{stop}")
    expect from_right(tab, ".word-list .written") == [copy up, copy father]
    expect from_right(tab, ".key-word") == [father, copy up, up]
    expect is_mark_on_right(tab)
  })
}

test "a Latin word's first apostrophe is on its left" with scenarios, test_tabs {
  play(() => {
    tab = up_and_father(signed_in("admin"), "a=a,b=b,ʔ='")
    expect spellings(tab) == "'ab ab'"
    expect tab.count(css(":dir(rtl)")) == 0 and not is_mark_on_right(tab)
  })
}

test "a Hebrew spelling reads from the right on each screen, and is downloaded as it was typed"
    with scenarios, test_tabs {
  set_time_limit(2m)
  play(() => {
    admin = signed_in("admin")
    id = opened_round(admin, "beach = b i tʃ")
    (last, beach) = ("{tsadi}'", "{bet}{yod}{tsadi}'")
    tab = admin.open_tab("/rounds/{id}/spell/1")
    for i, letters in [bet, yod, last[..]] { tab.type(css("#letters-{i}"), letters) }
    expect tab.count(css(".letter-box:dir(rtl)")) == 3
      and from_right(tab, "output .written") == [copy beach]
    [first, second, third] = tab.bounding_boxes(css(".letter-box")) else panic("three boxes")
    expect first.x < second.x < third.x

    tab.click("Save and go on")
    expect from_right(tab, ".own-words .written") == [copy beach]
    close_round(admin, id)
    tab.visit("/rounds/{id}/words")
    expect from_right(tab, "td .tile") == [copy beach]
    tab.visit("/rounds/{id}/sounds")
    expect from_right(tab, ".bars .tile") == [bet, yod, last[..]]
    editor = new_alphabet(admin, id)
    editor.click("Cancel")
    expect from_right(editor, ".chart .letter") == [bet, yod, last[..]]
    expect downloaded(admin, id).map(row => row[2]) == ["⟨{beach}⟩"]
  })
}

test "a title and a meaning keep reading from the left" with scenarios, test_tabs {
  play(() => {
    (admin, door) = (signed_in("admin"), "{beh}{alef}{beh}")
    id = closed_round(admin, "{door} = b a b", ["{beh}|{alef}|{beh}"], title: door)
    tab = admin.open_tab("/rounds/{id}/words")
    expect tab.texts(css("h1, td:first-child")) == [door, door]
    expect from_right(tab, ".tile") == [door] and tab.count(css(":dir(rtl)")) == 1
  })
}

// ## Every screen

// Whatever shows `letter` has to read from the right, and no other text may. It looks at the whole
// page, so it also covers what's added to a screen later.
fn check_directions(tab: BrowserTab, letter: Str) {
  shown = tab.texts(css("body"))[0].split_text(letter).list().size - 1
  turned = tab.texts(css(":not(:dir(rtl)) > :dir(rtl):not(input)"))
  expect shown > 0 and turned.sum(text => text.split_text(letter).list().size - 1) == shown
  expect turned.all(text => text.contains(letter))
}

test "on every screen, just what has a right-to-left letter reads from the right"
    with scenarios, test_tabs {
  set_time_limit(3m)
  play(() => {
    // The last three begin with what Unicode takes for a left-to-right letter.
    (before, letter) = each(("'", tsadi), ("\u{2bc}", beh), ("\u{a78c}", "\u{7ca}"), ("n", alef))
    (admin, (ann, _)) = (signed_in("admin"), invited("ann"))
    id = opened_round(admin, "one = k i\ntwo = k i\nthree = k a k a k a\nfour = a")
    typed: Text = "{before}{letter}"
    spell(ann, id, ["{typed}\u{200b}|i", "{typed}|i", "c|a|c|a|c|a", "'a"])
    spell(admin, id, ["{typed}|i", "{typed}|i", "c|a|c|a|c|a"])

    tab = admin.open_tab("/rounds/{id}")
    for button in ["Round options", "Edit details"] { tab.click(button) }
    expect tab.count(css("input:dir(rtl)")) == 0
    tab.type("Extra letters", "ŋ {typed}")
    expect tab.value(css("input:dir(rtl)")) == "ŋ {typed}"
    tab.click("Save")

    tab.visit("/rounds/{id}/spell/1")
    check_directions(tab, letter)
    expect tab.value(css("input:dir(rtl)")) == typed
    tab.type(css("#letters-0"), "c")
    expect tab.count(css("input:dir(rtl)")) == 0
    tab.click("Type {typed}")
    expect tab.value(css("input:dir(rtl)")) == "c{typed}"

    close_round(admin, id)
    latin = alphabet_of("Latin", "a=a,i=i,k=c")
    mixed = with_exceptions(latin, "k", [exception(typed, before: "i")])
    _ = draft(admin, id, alphabet_of("Other", "a=a,i=i,k={typed}"))
    alphabet: Text = "/alphabets/{draft(admin, id, mixed)}"
    for screen in ["", "/words", "/sounds", "/alphabets", alphabet[..], "{alphabet}/edit"] {
      tab.visit("/rounds/{id}{screen}")
      if screen == "/sounds" { tab.click("k, word by word") }
      if screen is "/words" | "/sounds" { tab.click(css(":is(td, .bars) .forms")) }
      check_directions(tab, letter)
    }

    expect tab.value(css("input:dir(rtl)")) == typed
    tab.type("Letters for a", "{letter}'")
    tab.type("Letters for exception 1 of k", "q")
    expect tab.value(css("input:dir(rtl)")) == "{letter}'"

    tab.visit("/rounds/{id}/words")
    for (search, turned) in [(typed[..], 1), ("'a", 0)] {
      tab.type(css("input[type=search]"), search)
      expect becomes_true(5s, () => tab.count(css("input:dir(rtl)")) == turned)
    }
  })
}
