// Which way spellings and letters read.
import test_tabs { BrowserTab, css }
import server/scenarios { TestClient }
import ./account { signed_in }
import ./alphabets { alphabet_of, draft, new_alphabet }
import ./main { play }
import ./rounds { opened_round }
import ./sheet { downloaded }
import ./spelling { spell }

const alef = "\u{627}"
const beh = "\u{628}"
const bet = "\u{5d1}"
const yod = "\u{5d9}"
const tsadi = "\u{5e5}"

fn from_right(tab: BrowserTab, selector: Str) -> List<Text> {
  tab.texts(css("{selector}:dir(rtl)"))
}

// The page of an alphabet for "up", /ʔ a b/, and "father", /a b ʔ/.
fn up_and_father(admin: TestClient, letters: Str) -> BrowserTab {
  id = opened_round(admin, "up = ʔ a b\nfather = a b ʔ")
  spell(admin, id, ["'|a|b"])
  admin.send(Server.rounds.close(id))
  admin.open_tab("/rounds/{id}/alphabets/{draft(admin, id, alphabet_of("Ours", letters))}")
}

// Whether the apostrophe, which is marked in the chart's last key word, is in that word's right
// half.
fn is_mark_on_right(tab: BrowserTab) -> Bool {
  word = tab.bounding_box(css(".chart > li:last-child .key-word"))
  tab.bounding_box(css(".chart > li:last-child mark")).x > word.x + word.width / 2.0
}

test "an Arabic word's first apostrophe is on its right, whichever apostrophe it is"
    with scenarios, test_tabs {
  set_time_limit(2m)
  play(() => {
    stop = each("'", "\u{2019}", "\u{2bc}")
    tab = up_and_father(signed_in("admin"), "a={alef},b={beh},ʔ={stop}")
    (up, father) = ("{stop}{alef}{beh}", "{alef}{beh}{stop}")
    expect from_right(tab, ".word-list .written") == [copy up, copy father]
    expect from_right(tab, ".key-word") == [father, copy up, up]
    expect is_mark_on_right(tab)
  })
}

test "a Latin word's first apostrophe is on its left" with scenarios, test_tabs {
  play(() => {
    tab = up_and_father(signed_in("admin"), "a=a,b=b,ʔ='")
    expect tab.texts(css(".word-list .written")) == ["'ab", "ab'"]
    expect tab.count(css(":dir(rtl)")) == 0 and not is_mark_on_right(tab)
  })
}

test "a Hebrew spelling reads from the right on each screen, and is downloaded as it was typed"
    with scenarios, test_tabs {
  set_time_limit(2m)
  play(() => {
    admin = signed_in("admin")
    id = opened_round(admin, "beach = b i tʃ")
    (last, beach) = ("{tsadi}'", "{bet}{yod}{tsadi}'")
    tab = admin.open_tab("/rounds/{id}/spell/1")
    for i, letters in [bet, yod, last[..]] { tab.type(css("#letters-{i}"), letters) }
    expect tab.count(css(".letter-box:dir(rtl)")) == 3 and from_right(tab, "output") == [copy beach]
    [first, second, third] = tab.bounding_boxes(css(".letter-box")) else panic("three boxes")
    expect first.x < second.x < third.x

    tab.click("Save and go on")
    expect from_right(tab, ".own-words .written") == [copy beach]
    admin.send(Server.rounds.close(id))
    tab.visit("/rounds/{id}/words")
    expect from_right(tab, "td .tile") == [copy beach]
    tab.click("Sounds")
    expect from_right(tab, ".bars .tile") == [bet, yod, last[..]]
    editor = new_alphabet(admin, id)
    editor.click("Cancel")
    expect from_right(editor, ".chart .letter") == [bet, yod, last[..]]
    expect downloaded(admin, id).map(row => row[2]) == ["⟨{beach}⟩"]
  })
}
