import test_tabs { BrowserTab, css, open_tab }
import server/scenarios { TestClient, wait }
import ../share/helpers { alphabet_of }
import ./account { sign_in_by_form, signed_in }
import ./helpers/samples {
  Community, everyday, hidden_differences, phonetic, round_of_no, three_apostrophes, two_keyboards,
  village,
}
import ./helpers/screens { alikes, figures, new_alphabet }
import ./helpers/steps {
  alphabets_in, close_round, closed_round, draft, opened_copy, opened_round, spell,
}
import ./main { play }
import ./people { invited }
import ./rounds

test "a speaker can't see or draft an alphabet, and only its author changes one" with scenarios {
  play(() => {
    Community { id: round_id, admin, ann, cy } = village()
    id = draft(cy, round_id, everyday())
    expect draft(ann, round_id, everyday()) fails e and e.message.contains("only for the committee")
    expect ann.send(Server.alphabets.list(round_id)) fails e and e.kind is :forbidden
    expect ann.send(Server.alphabets.one(round_id, id)) fails e and e.kind is :forbidden

    expect admin.send(Server.alphabets.one(round_id, id)).alphabet == everyday()
    expect admin.send(
      Server.alphabets.update(round_id, id, Edit.of(everyday(), phonetic()))
    ) fails e and e.message.contains("Only its author")
    expect admin.send(Server.alphabets.delete(round_id, id, Seen.of(everyday()))) fails e
      and e.message.contains("Only its author")
  })
}

test "a screen that's behind can't overwrite or delete a newer alphabet" with scenarios {
  play(() => {
    Community { id: round_id, cy, .. } = village()
    id = draft(cy, round_id, everyday())
    _ = cy.send(Server.alphabets.update(round_id, id, Edit.of(everyday(), phonetic())))
    late = Edit.of(everyday(), Alphabet { ..everyday(), name: "Plain" })
    expect cy.send(Server.alphabets.update(round_id, id, late)) fails e
      and e.code == "changed_elsewhere"
    expect cy.send(Server.alphabets.delete(round_id, id, Seen.of(everyday()))) fails e
      and e.code == "changed_elsewhere"
  })
}

test "an alphabet can't leave out a sound, or have one twice" with scenarios {
  play(() => {
    Community { id: round_id, cy, .. } = village()
    id = draft(cy, round_id, everyday())
    for letters in ["a=a,g=g,n=n,u=u,ŋ=ng", "a=a,g=g,n=n,u=u,ŋ=ng,ʔ=,ʔ=q"] {
      odd = alphabet_of("Odd", letters)
      expect draft(cy, round_id, odd) fails e and e.message.contains("one entry for each")
      expect cy.send(Server.alphabets.update(round_id, id, Edit.of(everyday(), odd))) fails e
        and e.message.contains("one entry for each")
    }
  })
}

test "nobody drafts an alphabet before closing" with scenarios {
  play(() => {
    admin = signed_in("admin")
    expect draft(admin, opened_round(admin, "yes = e"), alphabet_of("Early", "e=e")) fails e
      and e.kind is :forbidden
  })
}

test "each person has room for ten alphabets in a round" with scenarios {
  play(() => {
    Community { id, admin, cy, .. } = village()
    for _ in 0..10 { _ = draft(cy, id, everyday()) }
    expect draft(cy, id, everyday()) fails e and e.message.contains("Delete one first")
    _ = draft(admin, id, everyday())

    // Another round has a list of its own.
    other = opened_copy(admin, id)
    spell(admin, other, ["a|ng|a"])
    close_round(admin, other)
    _ = draft(cy, other, phonetic())
    expect alphabets_in(cy, other) == [phonetic()]
  })
}

// ## Through the page
// Each figure is worked out by hand from `village`, in which people wrote 30 sounds in 10 words.

test "the committee sees each alphabet's fit, best first, and where they differ"
    with scenarios, test_tabs {
  play(() => {
    Community { id, admin, ann, cy } = village()
    expect not ann.open_tab("/rounds/{id}/sounds").is_visible("Alphabets")
    tab = cy.open_tab("/rounds/{id}/sounds")
    tab.click("Alphabets")
    expect tab.is_visible("No candidate alphabets yet")

    _ = (draft(admin, id, phonetic()), draft(cy, id, everyday()))
    tab.reload()
    expect tab.texts(css(".candidate h2")) == ["Everyday", "Phonetic"]
    expect tab.texts(css(".candidate dd"))
      == ["25 of 30 83%", "5 of 10 50%", "2 pairs", "23 of 30 77%", "5 of 10 50%", "None"]
    expect tab.texts(css("td:has(span)")) == ["ŋ", "ng 67%", "ŋ 33%", "ʔ", "no letter 67%", "' 33%"]
  })
}

test "an alphabet's page has its chart, its words, and each set that looks alike"
    with scenarios, test_tabs {
  play(() => {
    Community { id, cy, .. } = village()
    _ = draft(cy, id, everyday())
    tab = cy.open_tab("/rounds/{id}/alphabets")
    tab.click("Everyday")
    expect tab.texts(css(".chart .letter")) == ["a", "g", "n", "u", "ng", "no letter"]
    expect tab.texts(css(".chart small")) == ["moon", "root", "no", "owl", "moon", "no"]
    expect tab.texts(css(".word-list li"))
      == ["anga moon", "anga root", "na no", "na mother", "u owl"]
    expect alikes(tab) == [
      "anga",
      "moon",
      "root",
      "The same letters divide into different sounds.",
      "na",
      "no",
      "mother",
      "A sound that tells them apart isn't written.",
    ]
    expect tab.texts(css(".pieces .written"))[..7] == ["a", "ng", "a", "a", "n", "g", "a"]
  })
}

test "a lone accent has a dotted circle on its tile, but not in the chart"
    with scenarios, test_tabs {
  play(() => {
    admin = signed_in("admin")
    id = closed_round(admin, "high = a H\nlow = a L", ["a|\u{301}", "a|"])
    tab = admin.open_tab("/rounds/{id}/sounds")
    expect tab.texts(css(".bars .tile")) == ["◌\u{301}", "no letter", "a"]

    toned = draft(admin, id, alphabet_of("Toned", "H=\u{301},L=,a=a"))
    tab.visit("/rounds/{id}/alphabets/{toned}")
    expect tab.texts(css(".chart .letter")) == ["\u{301}", "no letter", "a"]
    expect tab.texts(css(".chart > li:first-child :is(.key-word, mark)"))
      == ["a\u{301}", "a\u{301}"]
  })
}

test "a stray space in a box doesn't stop a word from fitting" with scenarios, test_tabs {
  play(() => {
    admin = signed_in("admin")
    round_id = closed_round(admin, "moon = ŋ a\nno = a ʔ a", ["ng |a ", "a| |a"])
    id = draft(admin, round_id, alphabet_of("Plain", "a=a,ŋ=ng,ʔ="))
    tab = admin.open_tab("/rounds/{round_id}/alphabets/{id}")
    expect figures(tab) == "5 of 5 100%, 2 of 2 100%, None"
  })
}

test "an apostrophe fits every spelling that looks the same, even if nobody typed that one"
    with scenarios, test_tabs {
  play(() => {
    admin = signed_in("admin")
    id = round_of_no(admin, two_keyboards)
    for letters in ["h", "'", "\u{2019}", "\u{2bc}"] {
      _ = draft(admin, id, alphabet_of("With {letters}", "a=a,ʔ={letters}"))
    }

    tab = admin.open_tab("/rounds/{id}/alphabets")
    expect tab.texts(css(".candidate dd")).join(", ")
      == "11 of 14 79%, 4 of 7 57%, None, ".repeat(3) + "10 of 14 71%, 3 of 7 43%, None"
    expect tab.texts(css("td:has(span)")) == ["ʔ", "' 57%", "\u{2019} 57%", "\u{2bc} 57%", "h 43%"]
  })
}

test "a new alphabet and its suggestions count together the spellings that look the same"
    with scenarios, test_tabs {
  play(() => {
    admin = signed_in("admin")
    tab = new_alphabet(admin, round_of_no(admin, two_keyboards))
    expect tab.value("Letters for ʔ") == "'"
    expect tab.texts(css(".suggestions button")) == ["a 100%", "' 57%", "h 43%"]
    tab.type("Letters for ʔ", "\u{2bc}")
    expect tab.texts(css(".suggestions [aria-pressed=true] .tile")) == ["a", "'"]
  })
}

test "a new alphabet breaks a tie by the form shown, and has no invisible letter"
    with scenarios, test_tabs {
  play(() => {
    admin = signed_in("admin")
    (typed, letters) = each((three_apostrophes, "h"), (hidden_differences, ""))
    tab = new_alphabet(admin, round_of_no(admin, typed))
    expect tab.value("Letters for ʔ") == letters and tab.value("Letters for a") == "a"
  })
}

test "Sounds shows all of a sound's rows, and the editor suggests the first five"
    with scenarios, test_tabs {
  play(() => {
    admin = signed_in("admin")
    id = closed_round(admin, "knock = k k k k k k k k", ["q|q|x|k|g|ck|ch|c"])
    tab = admin.open_tab("/rounds/{id}/sounds")
    expect tab.count(css(".bars .tile")) == 7 and tab.texts(css("li .badge")) == ["Divided"]
    expect new_alphabet(admin, id).texts(css(".suggestions button"))
      == ["q 25%", "c 13%", "ch 13%", "ck 13%", "g 13%"]
  })
}

test "three words that look alike are three pairs" with scenarios, test_tabs {
  play(() => {
    Community { id: round_id, cy, .. } = village()
    id = draft(cy, round_id, alphabet_of("Odd", "a=a,g=g,n=n,u=na,ŋ=ŋ,ʔ="))
    tab = cy.open_tab("/rounds/{round_id}/alphabets/{id}")
    expect tab.texts(css(".look-alikes strong")) == ["no", "mother", "owl"]
    expect tab.is_visible("3 pairs")
  })
}

// A closed round with as many words as it has room for. If /b/ is written "p" and /ʔ/ is left out,
// then each "pN" looks like "bN", far down the list, and the twelve "aN" all look alike.
fn crowded_round(admin: TestClient) -> Text {
  var lines = List<Text>()
  for n in 10..100 { lines.push("p{n} = p {n / 10} {n % 10}") }
  for n in 0..8 { lines.push("unlike{n} = {n}") }
  for n in 0..12 { lines.push("a{n} = a{" ʔ".repeat(n)}") }
  for n in 10..100 { lines.push("b{n} = b {n / 10} {n % 10}") }
  closed_round(admin, lines.join("\n"), ["p|1|0"])
}

test "every look-alike in the largest round is shown, on the alphabet's page and in its editor"
    with scenarios, test_tabs {
  set_time_limit(2m)
  play(() => {
    admin = signed_in("admin")
    round_id = crowded_round(admin)
    digits = List.filled_by(10, n => "{n}={n}").join(",")
    id = draft(admin, round_id, alphabet_of("Crowded", "{digits},a=a,b=p,p=p,ʔ="))

    // Each set is its spelling, and then the meanings of its words.
    var sets = List.filled_by(90, i => "p{i + 10} p{i + 10} b{i + 10}")
    sets.push("a {List.filled_by(12, n => "a{n}").join(" ")}")
    for screen in ["", "/edit"] {
      tab = admin.open_tab("/rounds/{round_id}/alphabets/{id}{screen}")
      for width in [1280, 390] {
        tab.resize(width, 800)
        expect tab.texts(css(".look-alikes :is(h3, strong)")).join(" ") == sets.join(" ")
        expect tab.is_visible("156 pairs")  // 90, and 66 among the twelve
      }
    }
  })
}

test "words that sound the same, or are left unwritten, are shown too" with scenarios, test_tabs {
  play(() => {
    admin = signed_in("admin")
    round_id = closed_round(admin, "bank = a\nbank = a\nhm = h\nuh = ʔ", ["a"])
    id = draft(admin, round_id, alphabet_of("Sparse", "a=a,h=,ʔ="))
    tab = admin.open_tab("/rounds/{round_id}/alphabets/{id}")
    expect alikes(tab) == [
      "a",
      "bank",
      "bank",
      "They sound the same too, so no alphabet can tell them apart.",
      "(nothing written)",
      "hm",
      "uh",
      "A sound that tells them apart isn't written.",
    ]
  })
}

test "only its author is offered a way to delete an alphabet" with scenarios, test_tabs {
  play(() => {
    Community { id, admin, cy, .. } = village()
    address = "/rounds/{id}/alphabets/{draft(cy, id, everyday())}"
    (other, own) = (admin.open_tab(address), cy.open_tab(address))
    other.click("Alphabet options")
    expect other.is_visible("Print") and not other.is_visible("Delete alphabet")
    own.click("Alphabet options")
    own.click("Delete alphabet")
    own.click("Delete")
    expect own.is_visible("No candidate alphabets yet")
  })
}

test "an author starts from the favorites, and watches the fit change with each letter"
    with scenarios, test_tabs {
  play(() => {
    Community { id, cy, .. } = village()
    tab = new_alphabet(cy, id, name: "Phonetic")
    expect tab.value("Letters for ŋ") == "ng" and tab.value("Letters for u") == "u"
    expect figures(tab) == "25 of 30 83%, 5 of 10 50%, 2 pairs"

    tab.click("Write ʔ as '")
    expect figures(tab) == "24 of 30 80%, 6 of 10 60%, 1 pair"
    expect tab.texts(css(".look-alikes strong")) == ["moon", "root"]
    tab.resize(390, 800)
    expect tab.is_visible("80% fit, 1 pair alike")
    tab.resize(1280, 800)
    tab.type("Letters for a", "a\u{301}")
    expect figures(tab) == "13 of 30 43%, 0 of 10 0%, 1 pair"
    tab.type("Letters for a", "far too many letters")
    expect tab.count(css("aside dd")) == 0 and not tab.is_visible("No two test words look alike.")
    tab.click("Write a as a")

    tab.type("Letters for ŋ", "n")
    expect tab.texts(css(".choices .badge")) == ["Same as /ŋ/", "Same as /n/"]
    tab.type("Letters for ŋ", "")
    tab.click("Type ŋ")
    tab.click("Save")
    expect tab.is_visible("No two test words look alike.") and tab.is_visible("Change letters")
    expect alphabets_in(cy, id) == [phonetic()]
  })
}

test "an author is warned when two sounds' letters look the same" with scenarios, test_tabs {
  play(() => {
    Community { id, cy, .. } = village()
    tab = cy.open_tab("/rounds/{id}/alphabets/{draft(cy, id, phonetic())}/edit")
    for letters in ["'", "\u{2019}", " \u{2bc}", "'\u{200b}"] {
      tab.type("Letters for u", letters)
      expect tab.texts(css(".choices .badge")) == ["Same as /ʔ/", "Same as /u/"]
    }

    tab.type("Letters for u", "''")
    expect tab.count(css(".choices .badge")) == 0
  })
}

test "from any box on any screen, a keyboard reaches every key, and changes just that box"
    with scenarios, test_tabs {
  set_time_limit(2m)
  play(() => {
    Community { id, admin, cy, .. } = village()
    tab = cy.open_tab(
      if each(true, false) {
        "/rounds/{id}/alphabets/{draft(cy, id, everyday())}/edit"
      } else {
        "/rounds/{opened_copy(admin, id)}/spell/2"
      }
    )

    boxes = List.filled_by(tab.count(css(".letter-box")), i => css("#letters-{i}"))
    keys = tab.texts(css(".keys button")).map(label => label.replace("◌", ""))
    expect boxes.size >= 4 and keys.size == 17
    for box in boxes { tab.type(box, "x") }
    for position, letter in keys {
      box = boxes[position % boxes.size]
      tab.press_in(box, "end")
      tab.press("down")
      for _ in 0..position { tab.press("tab") }
      tab.press("space")
      expect tab.is_focused(box)
      expect boxes.map(it => tab.value(it))
        == boxes.map(it => if it == box { "x{letter}" } else { "x" })
      tab.type(box, "x")
    }
  })
}

test "an author's unsaved letters are still there after a reload" with scenarios, test_tabs {
  play(() => {
    Community { id, cy, .. } = village()
    tab = cy.open_tab("/rounds/{id}/alphabets/{draft(cy, id, everyday())}/edit")
    tab.type("Letters for a", "aa")
    tab.click("Write ŋ as ŋ")
    wait(3s)
    tab.reload()
    expect tab.value("Letters for a") == "aa" and tab.value("Letters for ŋ") == "ŋ"
  })
}

type Detour = reload | back | link | new_tab

test "however an author edits and comes back, the work stays until it's saved or canceled"
    with scenarios, test_tabs {
  set_time_limit(2m)
  play(() => {
    Community { id, cy, .. } = village()
    address = "/rounds/{id}/alphabets/{draft(cy, id, everyday())}/edit"
    var tab = cy.open_tab(address)
    tab.type("Name", "Phonetic")
    tab.click("Write ʔ as '")
    tab.type("Letters for ŋ", "")
    tab.click("Type ŋ")
    wait(3s)
    match each(Detour.all) {
      :reload => tab.reload()
      :back => {
        tab.click("Rounds")
        tab.back()
      }
      :link => {
        tab.click("Rounds")
        for link in ["First words", "Alphabets", "Everyday", "Change letters"] { tab.click(link) }
      }
      :new_tab => {
        tab.close()
        tab = cy.open_tab(address)
      }
    }

    expect figures(tab) == "23 of 30 77%, 5 of 10 50%, None"
    (button, kept) = each(("Save", phonetic()), ("Cancel", everyday()))
    tab.click(button)
    expect alphabets_in(cy, id) == [kept]
    tab.click("Change letters")
    expect kept.choices.all(it => tab.value("Letters for {it.sound}") == it.letters)
  })
}

test "the next person on a shared device isn't shown an author's unsaved work"
    with scenarios, test_tabs {
  play(() => {
    Community { id, cy, .. } = village()
    address = "/rounds/{id}/alphabets/{draft(cy, id, everyday())}/edit"
    tab = open_tab(address)
    sign_in_by_form(tab, "cy", "a-password")
    tab.type("Name", "Half-baked")
    wait(3s)
    tab.click("Sign out")
    sign_in_by_form(tab, "admin", "a-password")
    tab.visit(address)
    expect tab.is_visible("Only cy can change this alphabet.")
    expect not tab.screen().contains("Half-baked")
  })
}

test "someone else's alphabet can be copied, and stays as it was" with scenarios, test_tabs {
  play(() => {
    Community { id, admin, cy, .. } = village()
    tab = admin.open_tab("/rounds/{id}/alphabets/{draft(cy, id, phonetic())}")
    expect not tab.is_visible("Change letters")
    tab.click("Make a copy")
    tab.type("What will you call it?", "Everyday")
    tab.click("Create alphabet")
    expect tab.value("Letters for ŋ") == "ŋ"
    tab.click("Write ŋ as ng")
    tab.click("Leave ʔ unwritten")
    tab.click("Save")
    expect alphabets_in(cy, id) == [phonetic(), everyday()]
  })
}

test "a new alphabet doesn't leave out a sound whose favorite is too long for a box"
    with scenarios, test_tabs {
  play(() => {
    (admin, (ann, _), (bo, _)) = (signed_in("admin"), invited("ann"), invited("bo"))

    // Each of these is two characters once it's normalized.
    long: Text = "{"\u{958}".repeat(7)}|a"
    (third, letters) = each(("q|a", "q"), ("", "k"))
    id = closed_round(admin, "one = k a", [third], others: [(ann, [long[..]]), (bo, [long[..]])])
    expect new_alphabet(admin, id).value("Letters for k") == letters
  })
}

// ## An i's hidden dot

// /T/ is a tone, which everyone writes with this mark. Ann gives "one" an i, and Bo a dotless ı.
// Returns Ann's tab, on Words, and the address of an alphabet that writes as she does.
fn round_with_tone(mark: Str) -> (BrowserTab, Text) {
  (ann, (bo, _)) = (signed_in("admin"), invited("bo"))
  (dotted, dotless) = ("t|i|{mark}", "t|ı|{mark}")
  id = closed_round(ann, "one = t i T\ntwo = t ɯ T", [dotted, dotless], others: [(bo, [dotless])])
  drafted = draft(ann, id, alphabet_of("Toned", "T={mark},i=i,t=t,ɯ=ı"))
  (ann.open_tab("/rounds/{id}/words"), "/rounds/{id}/alphabets/{drafted}")
}

test "any tone mark above hides an i's dot, in tallies, fit and look-alikes"
    with scenarios, test_tabs {
  set_time_limit(2m)
  play(() => {
    mark = each("\u{1dc4}", "\u{301}", "\u{1dc5}", "\u{1dc8}", "\u{33e}", "\u{342}", "\u{357}")
    (tab, address) = round_with_tone(mark)
    expect tab.texts(css("td .count-row :is(.muted, .forms)")) == ["×2", "2 forms", "×1"]
    tab.visit(address)
    expect figures(tab) == "8 of 9 89%, 3 of 3 100%, 1 pair"
    expect tab.texts(css(".look-alikes :is(strong, small)")) == ["one", "two", shared]
  })
}

test "a dot below leaves an i's own dot showing" with scenarios, test_tabs {
  play(() => {
    (tab, address) = round_with_tone("\u{323}")
    expect tab.texts(css("td .count-row :is(.muted, .forms)")) == ["×1", "×1", "×1"]
    tab.visit(address)
    expect figures(tab) == "8 of 9 89%, 2 of 3 67%, None"
    expect tab.is_visible("No two test words look alike.")
  })
}

// ## Why two words look alike

const shared = "Different sounds have the same letters."
const unwritten = "A sound that tells them apart isn't written."
const divided = "The same letters divide into different sounds."
const same = "They sound the same too, so no alphabet can tell them apart."

table letters_for(sound: Str) -> Str {
  "H" or "L" => ""
  "ɔ"        => "o"
  "ŋ"        => "ng"
  else       => sound
}

test "a pair has the same true reasons on an alphabet's page and in its editor"
    with scenarios, test_tabs {
  set_time_limit(2m)
  play(() => {
    admin = signed_in("admin")
    pairs: List<(Str, Str, List<Text>)> = [
      ("m a H", "m a L", [unwritten]),
      ("m a H", "m a", [unwritten]),
      ("m ɔ H", "m o H", [shared]),
      ("m ɔ H", "m o L", [shared, unwritten]),
      ("m ɔ H", "m o", [shared, unwritten]),
      ("a ŋ a H", "a n g a L", [divided]),
      ("m a H", "m a H", [same]),
    ]

    tab = admin.open_tab("/")
    for (one, other, reasons) in pairs {
      id = closed_round(admin, "one = {one}\nother = {other}", [one.replace(" ", "|")])
      sounds = inventory(admin.send(Server.rounds.one(id)).words)
      letters = sounds.map(sound => "{sound}={letters_for(sound)}").join(",")
      address: Text = "/rounds/{id}/alphabets/{draft(admin, id, alphabet_of("Toneless", letters))}"
      for screen in ["", "/edit"] {
        tab.visit("{address}{screen}")
        expect tab.texts(css(".look-alikes small")) == reasons
      }
    }
  })
}

test "words that differ only in twins each show their own, under the first one's spelling"
    with scenarios, test_tabs {
  play(() => {
    admin = signed_in("admin")
    round_id = closed_round(admin, "one = ʔ a\ntwo = h a\nthree = q a", ["'|a"])
    id = draft(admin, round_id, alphabet_of("Twins", "a=a,h=',q=\u{2bc},ʔ=\u{2019}"))
    tab = admin.open_tab("/rounds/{round_id}/alphabets/{id}/edit")
    expect tab.is_visible("3 pairs") and alikes(tab) == ["\u{2019}a", "one", "two", "three", shared]
    expect tab.texts(css(".pieces .written")) == ["\u{2019}", "a", "'", "a", "\u{2bc}", "a"]
    expect tab.texts(css(".choice:nth-child(2) :is(.sound, .badge)"))
      == ["h", "Same as /q/ and /ʔ/"]
  })
}
