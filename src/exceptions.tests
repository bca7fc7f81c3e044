// Alphabets that write a sound by its place, in the round that `town` sets up.
import calls { Edit }
import tasks
import test_tabs { BrowserTab, css, in_row, role }
import server/scenarios { kill, start, wait }
import ../share/alphabet { Alphabet, Exception }
import ../share/helpers { alphabet_of, exception, position_of, with_exceptions }
import ./account { signed_in }
import ./alphabets
import ./helpers/samples { Community, k_at_start, plain, qu, school, school_figures, town }
import ./helpers/screens { alikes, figures, new_alphabet, places_in, spellings }
import ./helpers/steps { alphabets_in, closed_round, draft }
import ./main { play }
import ./people { invited }

fn s_between() -> Exception { exception("s", after: "a", before: "i") }

// Saves an alphabet as Cy's, and opens its page.
fn Community.open(self, alphabet: Alphabet, screen: Str = "") -> BrowserTab {
  @cy.open_tab("/rounds/{@id}/alphabets/{draft(@cy, @id, alphabet)}{screen}")
}

const bird_and: List<Text> = ["i", "bird", "and", "A sound that tells them apart isn't written."]

// ## Habits

fn habits_of(tab: BrowserTab, sound: Str) -> List<Text> {
  tab.texts(in_row(sound, css(".habits li")))
}

test "a sound's card lists its habits, beside the tally that it had" with scenarios, test_tabs {
  play(() => {
    here = town()
    tab = here.ann.open_tab("/rounds/{here.id}/sounds")
    expect tab.texts(in_row("k", css(".bars :is(.tile, .muted)"))).join(" ") == "c ×10 k ×8 qu ×6"
    expect tab.texts(in_row("ʔ", css(".bars :is(.tile, .muted)"))).join(" ") == "' ×5 no letter ×4"
    expect habits_of(tab, "k") == ["qu before /i/, 4 of 6"]
    expect habits_of(tab, "ʔ") == ["no letter at the start, 4 of 6"]
    expect tab.count(css(".habits")) == 2
  })
}

test "habits go by count, side, edge and symbol, and each shows its own most common form"
    with scenarios, test_tabs {
  play(() => {
    admin = signed_in("admin")
    words = [
      ("z x z", "z|'|z", 2),
      ("ã x b", "a|'|b", 2),
      ("x", "'", 2),
      ("m x o", "m|\u{2019}|o", 2),
      ("n x o", "n|'|o", 1),
      ("x x x x x x x x x x x x x x x x", "'|h|h|h|h|h|h|h|h|h|h|h|h|h|h|'", 1),
    ]
    listed = words.flat_map(it => List.filled(it.2, it))
    id = closed_round(
      admin,
      listed.map(it => "word = {it.0}").join("\n"),
      listed.map(it => it.1[..]),
    )
    expect habits_of(admin.open_tab("/rounds/{id}/sounds"), "x") == [
      "' at the start, 3 of 3",
      "' at the end, 3 of 3",
      "\u{2019} before /o/, 3 of 3 2 forms",
      "' after /ã/, 2 of 2",
      "\u{2019} after /m/, 2 of 2",
      "' after /z/, 2 of 2",
      "' before /b/, 2 of 2",
      "' before /z/, 2 of 2",
    ]
  })
}

// ## Spelling and fit

test "School spells every word as the two speakers did" with scenarios, test_tabs {
  play(() => {
    tab = town().open(school())
    expect spellings(tab) == "casa queso aqui quis coco cuis a'a i i sac"
    expect figures(tab) == school_figures and alikes(tab) == bird_and
  })
}

test "an exception can make words look alike, though their letters divide differently"
    with scenarios, test_tabs {
  play(() => {
    tab = town().open(school([qu(), exception("q", before: "w")]))
    expect figures(tab) == "84 of 96 88%, 19 of 30 63%, 2 pairs"
    expect alikes(tab)
      == ["quis", "hill", "squash", "The same letters divide into different sounds."] + bird_and
    expect tab.texts(css(".pieces .written"))[..7] == ["qu", "i", "s", "q", "u", "i", "s"]
  })
}

test "the first exception that matches decides a place" with scenarios, test_tabs {
  play(() => {
    here = town()
    last = here.open(school([qu(), k_at_start()]))
    expect spellings(last) == "kasa queso aqui quis koco kuis a'a i i sac"
    expect figures(last) == "83 of 96 86%, 17 of 30 57%, 1 pair"
    first = here.open(school([k_at_start(), qu()]))
    expect spellings(first) == "kasa keso aqui kis koco kuis a'a i i sac"
    expect figures(first) == "81 of 96 84%, 15 of 30 50%, 1 pair"
  })
}

test "both sides have to match, and an unwritten sound is still a neighbor"
    with scenarios, test_tabs {
  play(() => {
    tab = town().open(with_exceptions(school(), "i", [exception("y", after: "#", before: "#")]))
    expect spellings(tab) == "casa queso aqui quis coco cuis a'a i y sac"
    expect figures(tab) == "83 of 96 86%, 18 of 30 60%, None"
  })
}

// ## The chart

fn charted(tab: BrowserTab, sound: Str) -> Text {
  parts = ":is(.letter, .where, .key-word, small, .badge)"
  tab.texts(css(".chart > li:nth-child({1 + position_of(sound, plain())}) {parts}")).join(", ")
}

fn marked(tab: BrowserTab, sound: Str) -> List<Text> {
  tab.texts(css(".chart > li:nth-child({1 + position_of(sound, plain())}) mark"))
}

test "the chart gives each exception under its sound, with a key word of its own"
    with scenarios, test_tabs {
  play(() => {
    here = town()
    tab = here.open(school())
    expect charted(tab, "k") == "c, casa, house, qu, before /e/ or /i/, queso, cheese"
    expect marked(tab, "k") == ["c", "qu"]
    expect charted(tab, "ʔ") == "', a'a, no, no letter, at the start, a'a, no"
    expect tab.count(css("mark.left-out")) == 1
    expect charted(tab, "o") == "o, queso, cheese" and charted(tab, "i") == "i, i, and"
    expect marked(tab, "a") == ["a"] and not tab.is_visible("Never used")

    moved = here.open(school([k_at_start(), qu()]))
    expect charted(moved, "k")
      == "c, koco, coconut, k, at the start, kasa, house, qu, before /e/ or /i/, aqui, here"
    expect marked(moved, "k") == ["c", "k", "qu"]
  })
}

test "letters that decide no place are marked in the chart, and change nothing"
    with scenarios, test_tabs {
  play(() => {
    here = town()
    tab = here.open(school([qu(), s_between()]))
    expect charted(tab, "k").ends_with("cheese, s, after /a/ and before /i/, Never used")
    expect spellings(tab) == "casa queso aqui quis coco cuis a'a i i sac"
    expect figures(tab) == school_figures

    moved = here.open(school([s_between(), qu()]))
    expect charted(moved, "k").contains("s, after /a/ and before /i/, asi, here")
    expect figures(moved) == "84 of 96 88%, 19 of 30 63%, 1 pair"

    no_usual = here.open(with_exceptions(plain(), "w", [exception("ü", after: "k")]))
    expect charted(no_usual, "w") == "u, Never used, ü, after /k/, cüis, squash"
  })
}

// ## Where they differ

fn Community.differences(self, first: Alphabet, second: Alphabet) -> BrowserTab {
  _ = (draft(@cy, @id, first), draft(@cy, @id, second))
  @cy.open_tab("/rounds/{@id}/alphabets")
}

test "two alphabets are compared with their exceptions, over all of a sound's places"
    with scenarios, test_tabs {
  play(() => {
    tab = town().differences(plain(), school())
    expect tab.texts(css(".candidate h2")) == ["School", "Plain"]
    expect tab.texts(css("td:has(span)")) == [
      "k",
      "c 67% in all qu before /e/ or /i/",
      "c 42%",
      "ʔ",
      "' 78% in all no letter at the start",
      "' 56%",
    ]

    tab.resize(390, 800)
    expect not tab.overflows_horizontally(css("td", showing: "qu"))
  })
}

// Browsers lay out in fractions of a pixel.
fn column_widths(tab: BrowserTab) -> List<F64> {
  tab.bounding_boxes(css("th")).map(it => it.width.round())
}

test "Sound stays narrow, and the alphabets get the rest of the width" with scenarios, test_tabs {
  set_time_limit(2m)
  play(() => {
    other = each(plain(), school(for_k: [k_at_start(), qu()]))
    tab = town().differences(Alphabet { ..other, name: "A long name ".repeat(6) }, school())
    tab.resize(1280, 800)
    expect tab.texts(css("th"))[..2] == ["Sound", "School"]
    [for_sound, for_school, for_other] = column_widths(tab) else panic("there are three columns")
    expect for_sound == 80.0 and for_school >= for_other > 300.0
    expect not tab.overflows_horizontally(css(".data-table"))

    tab.resize(390, 800)
    expect column_widths(tab)[..2] == [80.0, 220.0]
    expect not tab.overflows_horizontally(css("html, td, td .where"))
  })
}

test "the longest symbol and a long exception aren't cut off, however many alphabets there are"
    with scenarios, test_tabs {
  play(() => {
    admin = signed_in("admin")
    long = "mmmmmmmm"
    id = closed_round(admin, "one = {long} a e i o u", ["m|a|e|i|o|u"])
    simple = alphabet_of("Simple", "a=a,e=e,i=i,{long}=m,o=o,u=u")
    wordy = exception("mb", after: "# a e i {long} o u", before: "# a e i {long} o u")
    for _ in 0..9 { _ = draft(admin, id, simple) }
    _ = draft(admin, id, with_exceptions(simple, long, [wordy]))
    tab = admin.open_tab("/rounds/{id}/alphabets")
    for width in [1280, 390] {
      tab.resize(width, 800)
      expect column_widths(tab) == [80.0] + List.filled(9, 120.0) + [220.0]
      expect not tab.overflows_horizontally(css("html, td, td .where"))
    }
  })
}

test "alphabets don't differ if they reach the same letters in every place"
    with scenarios, test_tabs {
  play(() => {
    var reversed = school([exception("c", before: "# a o w")])
    reversed.choices[position_of("k", reversed)].letters = " qu"
    tab = town().differences(school(), each(school([qu(), s_between()]), reversed))
    expect tab.count(css("td .sound")) == 0
    expect tab.is_visible("They all write each sound of the test words the same way.")
  })
}

test "alphabets differ if an exception writes a twin in just one place" with scenarios, test_tabs {
  play(() => {
    cyrillic = exception("\u{441}", before: "#")
    tab = town().differences(school(), school([qu(), cyrillic, s_between()]))
    expect tab.texts(css("td:has(span)")) == [
      "k",
      "c 67% in all qu before /e/ or /i/",
      "c 67% in all qu before /e/ or /i/ \u{441} at the end s after /a/ and before /i/ Never used",
    ]
  })
}

// ## The editor

// Adds a neighbor to a side by touch. `field` is as in "Left side of exception 1 of k".
fn pick(tab: BrowserTab, field: Str, neighbor: Str) {
  tab.tap(field)
  tab.tap(role(:option, neighbor))
}

// The editor makes up its own ids.
fn renumbered(take alphabet: Alphabet) -> Alphabet {
  for choice in copy alphabet.choices {
    alphabet = with_exceptions(alphabet, choice.sound, choice.exceptions)
  }

  alphabet
}

// What the editor shows for a sound's usual letters, or for one of its exceptions.
fn shown(tab: BrowserTab, sound: Str, selector: Str, exception: Int? = none) -> List<Text> {
  part = if exception is some(number) { "li:nth-child({number})" } else { "> .line" }
  tab.texts(css(".choice:nth-child({1 + position_of(sound, plain())}) {part} {selector}"))
}

test "a new alphabet has no exceptions, and its author makes School from the habits"
    with scenarios, test_tabs {
  set_time_limit(2m)
  play(() => {
    here = town()
    tab = new_alphabet(here.cy, here.id)
    expect alphabets_in(here.cy, here.id) == [Alphabet { ..plain(), name: "New" }]
    expect figures(tab) == "78 of 96 81%, 13 of 30 43%, None"
    expect shown(tab, "k", ".suggestions button") == ["c 42%", "k 33%", "qu 25%"]
    expect tab.texts(css(".habits button"))
      == ["qu before /i/, 4 of 6", "no letter at the start, 4 of 6"]

    tab.type("Name", "School")
    tab.click("Add qu before /i/ for k")
    tab.click("Add no letter at the start for ʔ")
    pick(tab, "Right side of exception 1 of k", "/e/")
    expect places_in(tab) == ["before /e/ or /i/", "at the start"]
    expect figures(tab) == school_figures and alikes(tab) == bird_and
    expect shown(tab, "k", ".suggestions button", exception: 1) == ["qu 67%", "k 33%"]
    expect shown(tab, "k", ".suggestions button") == ["c 67%", "k 33%"]

    tab.click("Write exception 1 of k as k")
    expect figures(tab) == "83 of 96 86%, 18 of 30 60%, 1 pair"
      and tab.value("Letters for k") == "c"
    tab.click("Write exception 1 of k as qu")
    tab.click("Save")
    expect alphabets_in(here.cy, here.id).map(it => renumbered(it))
      == [school([exception("qu", before: "i e")])]
  })
}

test "a habit is added last, unless the sound already has six exceptions"
    with scenarios, test_tabs {
  play(() => {
    tab = town().open(school(List.filled(5, k_at_start())), "/edit")
    for _ in 0..2 { tab.press_in("Add qu before /i/ for k", "space") }
    expect shown(tab, "k", ".where", exception: 6) == ["before /i/"] and places_in(tab).size == 7
    expect tab.has_text(role(:alert), "/k/ can have up to 6 exceptions.")
  })
}

test "a habit that's too long for a box has to be shortened" with scenarios, test_tabs {
  play(() => {
    admin = signed_in("admin")

    // Each of these is two characters once it's normalized.
    long = "\u{958}".repeat(7)
    id = closed_round(admin, "one = k\ntwo = k a k a k a k", [long[..], "{long}|a|k|a|k|a|k"])
    tab = new_alphabet(admin, id)
    tab.click(css(".habits button"))
    tab.click("Save")
    expect tab.value("Letters for exception 1 of k").char_count() == 14
    expect tab.is_visible("Use up to 12 letters and accents for one sound.")
  })
}

test "the editor marks letters that are never used, and compares only those that are"
    with scenarios, test_tabs {
  set_time_limit(2m)
  play(() => {
    tab = town().open(school([qu(), s_between()]), "/edit")
    expect shown(tab, "k", ".badge", exception: 2) == ["Never used"]
    expect tab.count(css(".choices .badge")) == 1 and figures(tab) == school_figures

    tab.press_in("Move k after /a/ and before /i/", "space")
    for key in ["up", "space"] { tab.press(key) }
    expect shown(tab, "k", ".badge", exception: 1) == ["Same as /s/"]
    expect tab.texts(css(".choices .badge")) == ["Same as /s/", "Same as /k/"]
    expect figures(tab) == "84 of 96 88%, 19 of 30 63%, 1 pair"

    // A sound is named once, and isn't compared with itself.
    tab.type("Letters for exception 2 of k", "s")
    expect tab.texts(css(".choices .badge")) == ["Same as /s/", "Same as /s/", "Same as /k/"]

    tab.click("Add an exception for s")
    for neighbor in ["the start", "/a/", "/e/", "/i/"] {
      pick(tab, "Left side of exception 1 of s", neighbor)
    }

    expect shown(tab, "s", ".badge") == ["Never used"] and tab.count(css(".choices .badge")) == 1
  })
}

test "an author adds, changes, reorders and removes exceptions by touch" with scenarios, test_tabs {
  set_time_limit(2m)
  play(() => {
    here = town()
    tab = here.open(school(), "/edit")
    tab.tap("Add an exception for k")
    expect figures(tab) == school_figures
    tab.type("Letters for exception 2 of k", "k")
    pick(tab, "Left side of exception 2 of k", "the start")
    expect places_in(tab) == ["before /e/ or /i/", "at the start", "at the start"]
    expect figures(tab) == "83 of 96 86%, 17 of 30 57%, 1 pair"

    tab.tap("Move k at the start")
    tab.tap("Move k before /e/ or /i/")
    expect tab.value("Letters for exception 1 of k") == "k"
    expect figures(tab) == "81 of 96 84%, 15 of 30 50%, 1 pair"

    tab.tap("Remove: /e/")
    tab.tap("Remove exception 1 of ʔ")
    expect figures(tab) == "79 of 96 82%, 13 of 30 43%, None"
    tab.tap("Save")
    expect alphabets_in(here.cy, here.id).map(it => renumbered(it))
      == [with_exceptions(school([k_at_start(), exception("qu", before: "i")]), "ʔ", [])]
  })
}

test "an author does all that by keyboard, and the extra keys type in an exception's box"
    with scenarios, test_tabs {
  set_time_limit(2m)
  play(() => {
    here = town()
    tab = here.open(school(), "/edit")
    tab.press_in("Add an exception for k", "enter")
    expect tab.is_focused("Letters for exception 2 of k")
    for key in ["down", "space"] { tab.press(key) }
    expect tab.value("Letters for exception 2 of k") == "ŋ" and tab.value("Letters for k") == "c"
    for key in ["tab", "tab"] { tab.press(key) }
    for key in ["a", "enter", "tab", "e", "enter"] { tab.press(key) }
    expect places_in(tab)[1] == "after /a/ and before /e/"
    for key in ["backspace", "e", "n", "d", "enter"] { tab.press(key) }
    expect places_in(tab)[1] == "after /a/ and at the end"
    expect figures(tab) == "84 of 96 88%, 19 of 30 63%, 1 pair"

    tab.press_in("Move k before /e/ or /i/", "space")
    for key in ["down", "space"] { tab.press(key) }
    expect places_in(tab)[..2] == ["after /a/ and at the end", "before /e/ or /i/"]
    tab.press_in("Remove exception 2 of k", "enter")
    expect tab.is_focused("Add an exception for k")
    tab.press_in("Save", "enter")
    expect alphabets_in(here.cy, here.id).map(it => renumbered(it))
      == [school([exception("ŋ", after: "a", before: "#")])]
  })
}

test "the editor says why it won't take a seventh exception, or one with no side, and loses no work"
    with scenarios, test_tabs {
  set_time_limit(2m)
  play(() => {
    here = town()
    five = List.filled(5, qu())
    tab = here.open(school(five), "/edit")
    tab.click("Add an exception for k")
    tab.type("Letters for exception 6 of k", "k")
    tab.click("Add an exception for k")
    expect tab.has_text(role(:alert), "/k/ can have up to 6 exceptions.")
    expect places_in(tab)[5..] == ["needs a left side, a right side or both", "at the start"]

    tab.click("Save")
    expect tab.has_text(css(".exception .field-error"), "Exception 6 of /k/ needs a side.")
    expect alphabets_in(here.cy, here.id) == [school(five)]
    pick(tab, "Left side of exception 6 of k", "the start")
    tab.type("Letters for exception 6 of k", "far too many letters")
    tab.click("Save")
    expect tab.is_visible("Use up to 12 letters and accents for one sound.")
    tab.type("Letters for exception 6 of k", "k")
    tab.click("Save")
    expect alphabets_in(here.cy, here.id).map(it => renumbered(it))
      == [school(five + [k_at_start()])]
  })
}

test "unsaved exceptions stay on the device until they're saved or canceled"
    with scenarios, test_tabs {
  set_time_limit(2m)
  play(() => {
    here = town()
    tab = here.open(school(), "/edit")
    tab.click("Add an exception for k")
    tab.type("Letters for exception 2 of k", "k")
    wait(3s)
    tab.reload()
    pick(tab, "Left side of exception 2 of k", "the start")
    pick(tab, "Right side of exception 1 of k", "/w/")
    tab.press_in("Move k at the start", "space")
    for key in ["up", "space"] { tab.press(key) }
    tab.click("Remove exception 1 of ʔ")
    wait(3s)
    tab.reload()
    expect places_in(tab) == ["at the start", "before /e/ or /i/ or /w/"]
    changed = with_exceptions(school([k_at_start(), exception("qu", before: "e i w")]), "ʔ", [])
    (button, kept) = each(("Save", changed), ("Cancel", school()))
    tab.click(button)
    expect alphabets_in(here.cy, here.id).map(it => renumbered(it)) == [kept]
    tab.click("Change letters")
    expect places_in(tab).size == 2
      and places_in(tab).has("before /e/ or /i/") == (kept == school())
  })
}

// The release before exceptions stored this once "kk" had been typed for /k/. It's found again by
// the names of Choice, its file and its fields.
const earlier_draft = `{"id":"75d33f4f-edcf-46f4-abfb-ec95c913f941","place":"ADDRESS#alphabet","path":"ADDRESS","key":"ALPHABET[]","presets":[],"changes":[[["choices","[\"./share/alphabet.Choice\",\"k\"]","letters"],"{\"kind\":\"text\",\"isOptional\":false,\"names\":[],\"parts\":[],\"rowKey\":null,\"hasPassword\":false}",[0,"c","c",null,false,[]],[0,"kk","kk",null,false,[]],[2,[0],85157279]]],"fields":{"choices.3.letters":[{"label":"Letters for k","text":"kk"}]},"changedAt":1799462317212}`

test "unsaved letters from before there were exceptions still open, with none"
    with scenarios, test_tabs {
  play(() => {
    here = town()
    id = draft(here.cy, here.id, plain())
    address = "/rounds/{here.id}/alphabets/{id}/edit"
    tab = here.cy.open_tab("/")
    stored = earlier_draft.replace("ADDRESS", address).replace("ALPHABET", id)
    tab.store(:unsent, "stet-draft/75d33f4f-edcf-46f4-abfb-ec95c913f941", stored)
    tab.visit(address)
    expect tab.value("Letters for k") == "kk" and places_in(tab).is_empty()
    tab.click("Save")
    expect alphabets_in(here.cy, here.id)
      == [alphabet_of("Plain", "a=a,e=e,i=i,k=kk,o=o,s=s,w=u,ʔ='")]
  })
}

// ## Saving

test "the server refuses exceptions that it shouldn't save, and School stays as it was"
    with scenarios {
  play(() => {
    here = town()
    id = draft(here.cy, here.id, school())
    var same_ids = school([qu(), k_at_start()])
    same_ids.choices[3].exceptions[1].id = same_ids.choices[3].exceptions[0].id
    for (odd, reason) in [
      (school(List.filled(7, qu())), "/k/ can have up to 6 exceptions."),
      (school([qu(), exception("k")]), "Exception 2 of /k/ needs a side."),
      (school([exception("k", before: "z")]), "names /z/, which isn't one of this round's"),
      (school([exception("k", after: "# a z")]), "names /z/, which isn't one of this round's"),
      (school([exception("k", before: "e e")]), "names a sound twice"),
      (same_ids, "its own id"),
    ] {
      expect draft(here.cy, here.id, odd) fails e and e.message.contains(reason)
      expect here.cy.send(Server.alphabets.update(here.id, id, Edit.of(school(), odd))) fails e
        and e.message.contains(reason)
      expect alphabets_in(here.cy, here.id) == [school()]
    }

    six = school(List.filled(6, qu()))
    change = Server.alphabets.update(here.id, id, Edit.of(school(), six))
    expect invited("di", :committee).0.send(change) fails e
      and e.message.contains("Only its author")
    expect alphabets_in(here.cy, here.id) == [school()]
    expect here.cy.send(change) == six
  })
}

test "School is the same after a restart, and so is another member's copy"
    with scenarios, test_tabs {
  play(() => {
    here = town()
    id = draft(here.cy, here.id, school())
    tab = invited("di", :committee).0.open_tab("/rounds/{here.id}/alphabets/{id}")
    tab.click("Make a copy")
    tab.type("What will you call it?", "School")
    tab.click("Create alphabet")
    tab.click("Save")
    kill()
    start([])
    expect alphabets_in(here.cy, here.id) == [school(), school()]
  })
}

test "of two saves that each add a sixth exception at once, just one is kept" with scenarios {
  play(() => {
    here = town()
    five = List.filled(5, qu())
    id = draft(here.cy, here.id, school(five))
    sent = [school(five + [k_at_start()]), school(five + [s_between()])]
    replies = tasks.map_index(2, i => {
      here.cy.post_call(Server.alphabets.update(here.id, id, Edit.of(school(five), sent[i])))
    })

    expect replies.count(reply => reply.contains("changed_elsewhere")) == 1
    expect alphabets_in(here.cy, here.id) == [sent[if replies[0].status() == 200 { 0 } else { 1 }]]
  })
}
