// Copying an alphabet to another round. First is the round that `town` sets up.
import calls { Seen }
import tasks
import test_tabs { BrowserTab, css }
import server/scenarios { TestClient, kill, start, wait }
import ../share/alphabet { Alphabet }
import ../share/copying { copied_to }
import ../share/helpers { alphabet_of, exception, with_exceptions }
import ./account { signed_in }
import ./alphabets
import ./helpers/samples { k_at_start, qu, school, school_figures, town }
import ./helpers/screens { alikes, figures, places_in, spellings }
import ./helpers/steps {
  alphabets_in, close_round, closed_round, draft, new_round, opened_round, spell,
}
import ./main { play }
import ./people { invited }
import ./results

// `first` and `second` are the rounds' ids. Cy and Di are on the committee.
data Workshops { first: Text, second: Text, admin: TestClient, cy: TestClient, di: TestClient }

table SecondWord | line: Str        | by_two: Str | by_third: Str {
  bed            | "bed = k a m a"  | "k|a|m|a"   | "c|a|m|a"
  burn           | "burn = k e m a" | "k|e|m|a"   | "qu|e|m|a"
  fish           | "fish = ʃ i k"   | "x|i|k"     | "sh|i|c"
  up             | "up = ʔ i k i"   | "'|i|k|i"   | "|i|qu|i"
  ant            | "ant = i k i"    | "i|k|i"     | "i|qu|i"
  salt           | "salt = s a ʃ"   | "s|a|x"     | "s|a|sh"
}

// Everyone has spelled Second, which is still open.
fn before_closing() -> Workshops {
  (here, (di, _)) = (town(), invited("di", :committee))
  second =
    opened_round(here.admin, SecondWord.all.map(it => Text(it.line)).join("\n"), title: "Second")
  for speaker in [here.ann, here.cy] { spell(speaker, second, SecondWord.all.map(it => it.by_two)) }
  spell(here.admin, second, SecondWord.all.map(it => it.by_third))
  Workshops { first: here.id, second, admin: here.admin, cy: here.cy, di }
}

fn workshops() -> Workshops {
  here = before_closing()
  close_round(here.admin, here.second)
  here
}

fn for_second() -> Alphabet { alphabet_of("Plain", "a=a,e=e,i=i,k=k,m=m,s=s,ʃ=x,ʔ='") }

const first_option = "First words, closed Mar 1, 2027"
const second_option = "Second, closed Mar 1, 2027"

// Saves an alphabet as Cy's in First, and gives its address.
fn Workshops.drafted(self, alphabet: Alphabet) -> Text {
  "/rounds/{@first}/alphabets/{draft(@cy, @first, alphabet)}"
}

fn begin_copy(tab: BrowserTab, option: Str) {
  tab.click("Make a copy")
  tab.type("What will you call it?", "Copy")
  tab.type("Round", option)
}

// Di copies the alphabet at this address to Second, and is left in the editor.
fn Workshops.copy_to_second(self, address: Str) -> BrowserTab {
  tab = @di.open_tab(address)
  begin_copy(tab, second_option)
  tab.click("Create alphabet")
  tab
}

fn named_sounds(tab: BrowserTab) -> List<Text> {
  tab.texts(css("dialog [role=status] p")).flat_map(
    line => line.split(' ').list().filter_map(it => it.cut('/').1?.cut('/').0).map(it => Text(it))
  )
}

fn named_exceptions(tab: BrowserTab) -> List<Text> { tab.texts(css("dialog [role=status] li")) }

// ## The dialog

test "a copy may go to any closed round, and the dialog names the sounds that the original lacks"
    with scenarios, test_tabs {
  play(() => {
    here = before_closing()
    _ = (opened_round(here.admin, "yes = e", title: "Open"), new_round(here.admin, title: "Next"))
    address = here.drafted(school())
    early = here.admin.open_tab(address)
    early.click("Make a copy")
    expect early.is_visible("What will you call it?") and early.count(css("select")) == 0
    early.close()

    wait(48h)
    close_round(here.admin, here.second)
    tab = here.admin.open_tab(address)
    tab.click("Make a copy")
    expect tab.texts(css("option")) == ["Second, closed Mar 3, 2027", first_option]
    expect tab.value("Round") == here.first and named_sounds(tab).is_empty()
    tab.type("Round", "Second, closed Mar 3, 2027")
    expect tab.texts(css("dialog [role=status] p")) == [
      "The original lacks /m/ and /ʃ/, which will start as in a new alphabet. Check the letters in the editor.",
    ]
    tab.type("Round", first_option)
    expect named_sounds(tab).is_empty()
  })
}

test "rounds go as on the Rounds screen, whichever closed last, and sounds go by symbol"
    with scenarios, test_tabs {
  play(() => {
    here = before_closing()
    _ = closed_round(here.admin, "yes = z ã a b", ["z|an|a|b"], title: "Third")
    close_round(here.admin, here.second)
    tab = here.di.open_tab("/")
    expect tab.texts(css("li h2")) == ["Third", "Second", "First words"]
    tab.visit(here.drafted(school()))
    begin_copy(tab, "Third, closed Mar 1, 2027")
    expect tab.texts(css("option")) == ["Third, closed Mar 1, 2027", second_option, first_option]
    expect named_sounds(tab) == ["ã", "b", "z"]

    tab.click("Cancel")
    tab.click("Make a copy")
    expect tab.value("Round") == here.first and named_sounds(tab).is_empty()
  })
}

test "the name and the chosen round stay while other rounds close" with scenarios, test_tabs {
  play(() => {
    here = workshops()
    tab = here.di.open_tab(here.drafted(school()))
    begin_copy(tab, second_option)
    _ = closed_round(here.admin, "yes = e", ["e"], title: "Third")
    wait(2s)
    expect tab.count(css("option")) == 3 and named_sounds(tab) == ["m", "ʃ"]
    expect tab.value("What will you call it?") == "Copy" and tab.value("Round") == here.second
  })
}

test "a refused copy keeps its name and round, and only that round's alphabets count toward ten"
    with scenarios, test_tabs {
  set_time_limit(2m)
  play(() => {
    here = workshops()
    address = here.drafted(school())
    for _ in 0..10 {
      _ = draft(here.cy, here.second, for_second())
      _ = draft(here.di, here.first, school())
    }

    tab = here.cy.open_tab(address)
    begin_copy(tab, second_option)
    tab.click("Create alphabet")
    expect tab.texts(css("dialog .field-error"))
      == ["You have 10 alphabets in this round. Delete one first."]
    expect tab.value("What will you call it?") == "Copy" and tab.value("Round") == here.second
    expect alphabets_in(here.admin, here.first).size == 11
      and alphabets_in(here.admin, here.second).size == 10

    tab.type("Round", first_option)
    expect tab.count(css("dialog :is(.field-error, .form-error)")) == 0
    tab.click("Create alphabet")
    expect tab.address().starts_with("/rounds/{here.first}/") and tab.value("Name") == "Copy"
    expect alphabets_in(here.admin, here.first)[11..] == [Alphabet { ..school(), name: "Copy" }]

    _ = here.copy_to_second(address)
    expect alphabets_in(here.admin, here.second)[10..].map(it => it.name) == ["Copy"]
  })
}

test "the dialog names each exception that a copy narrows or leaves out, and copying back has none"
    with scenarios, test_tabs {
  set_time_limit(2m)
  play(() => {
    admin = signed_in("admin")
    first = closed_round(admin, "cheese = k e s o\nhere = a k i\nsquash = k w i s", ["k|e|s|o"])
    _ = closed_round(admin, "here = a k i\nbed = k a m a", ["a|k|i", "k|a|m|a"], title: "Second")
    var original = alphabet_of("School", "a=a,e=e,i=i,k=c,o=o,s=s,w=w")
    original = with_exceptions(original, "k", [qu(), exception("q", before: "w")])
    original = with_exceptions(original, "s", [exception("z", after: "i")])

    tab = admin.open_tab("/rounds/{first}/alphabets/{draft(admin, first, original)}")
    tab.resize(390, 800)
    begin_copy(tab, first_option)
    expect tab.count(css("dialog .alert")) == 0
    tab.type("Round", second_option)
    expect named_sounds(tab) == ["m"]
    expect named_exceptions(tab) == [
      "qu for /k/, before /e/ or /i/, becomes just before /i/.",
      "q for /k/, before /w/, is left out.",
    ]
    expect not tab.overflows_horizontally(css("dialog"))
    expect tab.bounding_boxes(css("dialog .alert"))
      .all(box => box.x >= 0.0 and box.x + box.width <= 390.0 and box.y + box.height <= 800.0)

    tab.click("Create alphabet")
    expect places_in(tab) == ["before /i/"]
    tab.click("Cancel")
    expect spellings(tab) == "aqui cama"
    begin_copy(tab, first_option)
    expect named_sounds(tab) == ["e", "o", "s", "w"] and named_exceptions(tab).is_empty()
  })
}

test "lost exceptions go by symbol and then in their own order, and whole ones aren't named"
    with scenarios, test_tabs {
  play(() => {
    here = workshops()
    var original = school(for_k: [
      exception("", after: "# w", before: "e o"),
      qu(),
      exception(" \u{5e5}' ", after: "a", before: "o"),
    ])

    original = with_exceptions(original, "a", [exception("\u{301}", before: "# w")])
    original = with_exceptions(original, "o", [exception("u", after: "w")])
    tab = here.di.open_tab(here.drafted(original))
    begin_copy(tab, second_option)
    expect named_exceptions(tab) == [
      "◌\u{301} for /a/, at the end or before /w/, becomes just at the end.",
      "no letter for /k/, at the start or after /w/, and before /e/ or /o/, becomes just at the start and before /e/.",
      "\u{5e5}' for /k/, after /a/ and before /o/, is left out.",
    ]
    expect tab.texts(css("dialog :dir(rtl)")) == ["\u{5e5}'"]
    tab.type("Round", first_option)
    expect named_exceptions(tab).is_empty()
  })
}

// ## The copy

test "School's copy is an ordinary alphabet of Second, and is the same after a restart"
    with scenarios, test_tabs {
  set_time_limit(2m)
  play(() => {
    here = workshops()
    tab = here.copy_to_second(here.drafted(school()))
    [made] = here.di.send(Server.alphabets.list(here.second)) else panic("there's one copy")
    expect made.author == "di" and made.may_change
    expect tab.address() == "/rounds/{here.second}/alphabets/{made.id}/edit"
    if each(false, true) {
      kill()
      start([])
      tab.reload()
    }

    expect tab.value("Letters for m") == "m" and tab.value("Letters for ʃ") == "x"
    expect places_in(tab) == ["before /e/ or /i/", "at the start"]
    expect tab.texts(css(".choices .badge")) == ["Never used"]
    expect tab.texts(css(".choice:last-child > .line :is(.sound, .badge)")) == ["ʔ", "Never used"]
    expect tab.texts(css(".choice:nth-child(4) .suggestions button"))
      == ["k 67%", "c 33%", "k 67%", "qu 33%"]

    tab.click("Cancel")
    expect spellings(tab) == "cama quema xic iqui iqui sax"
    expect figures(tab) == "49 of 63 78%, 6 of 18 33%, 1 pair"
    expect alikes(tab) == ["iqui", "up", "ant", "A sound that tells them apart isn't written."]
    expect tab.texts(css(".chart > li:nth-child(4) :is(.letter, small)"))
      == ["c", "bed", "qu", "burn"]
  })
}

test "a copy in the only closed round has every exception and no note, and each dialog says its origin"
    with scenarios, test_tabs {
  play(() => {
    admin = signed_in("admin")
    id = closed_round(admin, "cheese = k e s o\nhere = a k i\nsquash = k w i s", ["k|e|s|o"])
    var original = alphabet_of("School", "a=a,e=e,i=i,k=c,o=o,s=s,w=u")
    original.note = "As taught"
    original = with_exceptions(original, "k", [qu(), exception("q", before: "w")])
    original = with_exceptions(original, "s", [exception("z", after: "i")])
    original = with_exceptions(original, "w", [exception("w", after: "o")])

    tab = admin.open_tab("/rounds/{id}/alphabets/{draft(admin, id, original)}")
    tab.click("Make a copy")
    expect tab.is_visible("It starts with the letters of “School”, and you can change any of them.")
    tab.type("What will you call it?", "Copy")
    tab.click("Create alphabet")
    tab.click("Cancel")
    expect alphabets_in(admin, id)[1] == Alphabet { name: "Copy", choices: original.choices }
    expect spellings(tab) == "queso aqui quiz"

    tab.click("All alphabets")
    tab.click("New alphabet")
    expect tab.is_visible(
      "It starts with the most common letters for each sound, and you can change any of them."
    )
  })
}

test "a copy's exceptions keep their order" with scenarios, test_tabs {
  set_time_limit(2m)
  play(() => {
    here = workshops()
    for (original, spelled, fit) in [
      (school(for_k: [qu(), k_at_start()]), "kama quema", "50 of 63 79%, 7 of 18 39%"),
      (school(for_k: [k_at_start(), qu()]), "kama kema", "51 of 63 81%, 8 of 18 44%"),
    ] {
      tab = here.copy_to_second(here.drafted(original))
      tab.click("Cancel")
      expect spellings(tab) == "{spelled} xic iqui iqui sax" and figures(tab) == "{fit}, 1 pair"
    }
  })
}

test "an exception loses the sounds that the round lacks, and never matches more for it"
    with scenarios, test_tabs {
  play(() => {
    here = workshops()
    for_k = [
      exception("q", before: "w"),
      exception("kk", after: "#", before: "o"),
      exception("g", after: "o w", before: "a"),
      exception("qu", before: "e o i"),
      exception("ck", before: "# o"),
      exception("z", after: "s w"),
    ]

    tab = here.copy_to_second(here.drafted(school(for_k: for_k)))
    expect places_in(tab) == ["before /e/ or /i/", "at the end", "after /s/", "at the start"]
    expect tab.texts(css(".choice:nth-child(4) li:nth-child(3) .badge")) == ["Never used"]
    tab.click("Save")
    expect spellings(tab) == "cama quema xick iqui iqui sax"
  })
}

test "a copy that's copied back spells First's words as School does" with scenarios, test_tabs {
  set_time_limit(2m)
  play(() => {
    here = workshops()
    tab = here.copy_to_second(here.drafted(school()))
    tab.click("Cancel")
    begin_copy(tab, first_option)
    expect named_sounds(tab) == ["o", "w"]
    tab.click("Create alphabet")
    expect tab.value("Letters for o") == "o" and tab.value("Letters for w") == "u"
    tab.click("Cancel")
    expect spellings(tab) == "casa queso aqui quis coco cuis a'a i i sac"
    expect figures(tab) == school_figures
    expect alphabets_in(here.admin, here.first) == [school(), Alphabet { ..school(), name: "Copy" }]
  })
}

test "changing a copy doesn't reach School, and deleting School doesn't reach the copy"
    with scenarios, test_tabs {
  set_time_limit(2m)
  play(() => {
    here = workshops()
    address = here.drafted(school())
    tab = here.copy_to_second(address)
    tab.type("Letters for k", "k")
    tab.click("Save")
    expect alphabets_in(here.admin, here.first) == [school()]
    changed = alphabets_in(here.admin, here.second)

    author = here.cy.open_tab(address)
    for button in ["Alphabet options", "Delete alphabet", "Delete"] { author.click(button) }
    expect alphabets_in(here.admin, here.first).is_empty()
      and alphabets_in(here.admin, here.second) == changed
    tab.reload()
    expect spellings(tab) == "kama quema xik iqui iqui sax"
  })
}

// ## When things go wrong

test "a refused copy can be tried again once there's room, with or without a choice of round"
    with scenarios, test_tabs {
  set_time_limit(2m)
  play(() => {
    here = if each(true, false) { workshops() } else { before_closing() }
    ids = List.filled_by(10, _ => draft(here.cy, here.first, school()))
    tab = here.cy.open_tab("/rounds/{here.first}/alphabets/{ids[0]}")
    tab.click("Make a copy")
    tab.type("What will you call it?", "Copy")
    tab.click("Create alphabet")
    expect tab.texts(css("dialog :is(.field-error, .form-error)"))
      == ["You have 10 alphabets in this round. Delete one first."]

    here.cy.send(Server.alphabets.delete(here.first, ids[9], Seen.of(school())))
    wait(1s)
    tab.click("Create alphabet")
    expect alphabets_in(here.admin, here.first)[9..].map(it => it.name) == ["Copy"]
  })
}

test "a bad network makes just one copy, and loses neither the name nor the round"
    with scenarios, test_tabs {
  set_time_limit(2m)
  play(() => {
    here = workshops()
    tab = here.di.open_tab(here.drafted(school()))
    begin_copy(tab, second_option)
    tab.set_network(:offline)
    tab.click("Create alphabet")
    wait(1m)
    expect tab.count(css("dialog .form-error")) == 1
      and alphabets_in(here.admin, here.second).is_empty()
    expect tab.value("What will you call it?") == "Copy" and tab.value("Round") == here.second

    tab.set_network(:ok)
    wait(1m)
    tab.set_network(:lost_reply(1))
    tab.click("Create alphabet")
    wait(1m)
    expect tab.value("Letters for ʃ") == "x"
    expect alphabets_in(here.admin, here.second).size == 1
      and alphabets_in(here.admin, here.first) == [school()]
  })
}

test "closing the dialog while it waits for the round's tallies makes no copy"
    with scenarios, test_tabs {
  play(() => {
    here = workshops()
    address = here.drafted(school())
    tab = here.di.open_tab(address)
    begin_copy(tab, second_option)
    tab.set_network(:late_reply(1s), only: here.second)
    tab.click("Create alphabet")
    tab.press("escape")
    wait(1m)
    expect tab.address() == address and alphabets_in(here.admin, here.second).is_empty()
  })
}

test "of two copies that would each be someone's tenth, just one is made" with scenarios {
  play(() => {
    here = workshops()
    for _ in 0..9 { _ = draft(here.cy, here.second, for_second()) }
    sent = Alphabet {
      name: "Copy",
      choices: copied_to(school().choices, here.cy.send(Server.results.of_round(here.second))),
    }

    replies = tasks.map_index(2, _ => here.cy.post_call(Server.alphabets.create(here.second, sent)))
    expect replies.count(reply => reply.contains("Delete one first")) == 1
    expect alphabets_in(here.admin, here.second)[9..] == [sent]
  })
}

// ## The largest rounds

// A closed round with 200 words of 16 sounds, whose 80 symbols are numbered from `lowest`.
fn largest_round(admin: TestClient, title: Str, lowest: Int) -> (Text, List<Text>) {
  sounds = List.filled_by(80, n => "s{lowest + n}")
  lines = List.filled_by(200, w => {
    "word = {List.filled_by(16, i => sounds[(w + i * (1 + w / 80)) % 80][..]).join(" ")}"
  })

  id = closed_round(admin, lines.join("\n"), ["{"e|".repeat(15)}e"], title: title)
  (id, sounds)
}

test "an alphabet that's full of exceptions is copied between the largest rounds"
    with scenarios, test_tabs {
  set_time_limit(5m)
  play(() => {
    admin = signed_in("admin")
    (first, old_sounds) = largest_round(admin, "First words", 100)
    (second, new_sounds) = largest_round(admin, "Second", 178)
    anywhere = "# {old_sounds.join(" ")}"
    var full = alphabet_of("Full", old_sounds.map(it => "{it}=a").join(","))
    for sound in old_sounds {
      full = with_exceptions(
        full,
        sound,
        List.filled(6, exception("x", after: anywhere, before: anywhere)),
      )
    }

    tab = admin.open_tab("/rounds/{first}/alphabets/{draft(admin, first, full)}")
    begin_copy(tab, second_option)
    expect named_sounds(tab) == new_sounds[2..] and named_exceptions(tab).size == 12
    tab.resize(390, 800)
    expect not tab.overflows_horizontally(css("dialog"))
    tab.click("Create alphabet")
    expect tab.address().starts_with("/rounds/{second}/")
    expect places_in(tab) == List.filled(
      12,
      Text("at the start or after /s178/ or /s179/, and at the end or before /s178/ or /s179/"),
    )
  })
}
