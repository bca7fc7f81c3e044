import tasks
import test_tabs { css, open_tab }
import server/scenarios { TestClient, anonymous, becomes_true, kill, start, wait }
import ./account { joined, sign_in_by_form, signed_in }
import ./helpers/steps { as_seen, new_round, opened_round, saving, spell }
import ./main { play }
import ./people { invited }
import ./rounds
import ./words

fn saved_by(speaker: TestClient, id: Str) -> List<Text> {
  speaker.send(Server.spelling.mine(id)).map(own => own.spelling.join("|"))
}

test "a spelling is kept byte for byte, through a restart" with scenarios {
  play(() => {
    (id, (ann, _)) = (opened_round(signed_in("admin"), "word = a b c d e f g"), invited("ann"))
    typed = "\u{e9}|e\u{301}|e\u{301}\u{323}| Ng ||\u{2019}|\u{fb01}\u{200d}"
    spell(ann, id, [typed])
    kill()
    start([])
    expect saved_by(ann, id) == [typed]
  })
}

test "speakers who spell at the same time each get back only their own" with scenarios {
  play(() => {
    admin = signed_in("admin")
    id = opened_round(admin, "moon = ŋ a")
    speakers = ["ann", "bo", "cy"].map(name => invited(name).0)
    typed = ["ng|a", "ŋ|á", "n|"]
    _ = tasks.map_index(3, i => spell(speakers[i], id, [typed[i]]))
    for i in 0..3 { expect saved_by(speakers[i], id) == [typed[i]] }
    expect saved_by(admin, id) == ["|"]
  })
}

test "a save that arrives late doesn't undo a newer one" with scenarios {
  play(() => {
    (id, (ann, _)) = (opened_round(signed_in("admin"), "moon = ŋ a"), invited("ann"))
    late = saving(ann, id, 0, "n|a")
    spell(ann, id, ["ng|a"])
    expect ann.send(late) fails e and e.code == "changed_elsewhere"
    expect saved_by(ann, id) == ["ng|a"]
  })
}

test "a spelling is saved, even if the server crashes or its disk fails meanwhile" with scenarios {
  play(() => {
    admin = signed_in("admin")
    id = opened_round(admin, "moon = ŋ a")
    (call, same_call) = (saving(admin, id, 0, "ng|á"), admin.with_header("idempotency-key", "k"))
    _ = simulate(() => same_call.post_call(call))
    _ = same_call.send(call)
    expect saved_by(admin, id) == ["ng|á"]
  })
}

test "a spelling has to fit its word, and have a letter in it" with scenarios {
  play(() => {
    (id, (ann, _)) = (opened_round(signed_in("admin"), "moon = ŋ a"), invited("ann"))
    for typed in ["nga", "n|g|a"] {
      expect spell(ann, id, [typed]) fails e and e.message.contains("one entry for each")
    }

    expect spell(ann, id, [" |"]) fails e and e.message.contains("at least one letter")
  })
}

test "nobody spells before the round opens, or before they're let in" with scenarios {
  play(() => {
    admin = signed_in("admin")
    unopened = new_round(admin)
    admin.send(Server.words.add_list(unopened, "moon = ŋ a"))
    expect spell(admin, unopened, ["ng|a"]) fails e and e.message.contains("hasn't opened")

    call = saving(admin, opened_round(admin, "moon = ŋ a"), 0, "ng|a")
    expect joined("mal").send(call) fails e and e.message.contains("let you in")
    expect anonymous().send(call) fails e and e.kind is :signed_out
  })
}

test "a round can't be deleted once anyone has spelled in it" with scenarios {
  play(() => {
    admin = signed_in("admin")
    id = opened_round(admin, "moon = ŋ a")
    seen = as_seen(admin, id)
    spell(invited("ann").0, id, ["ng|a"])
    expect admin.send(Server.rounds.delete(seen)) fails e and e.message.contains("has to be kept")
  })
}

// ## Through the page

test "a speaker spells with the extra keys, skips a word, and comes back to correct one"
    with scenarios, test_tabs {
  play(() => {
    (id, (ann, _)) =
      (opened_round(signed_in("admin"), "moon = ŋ a\nfish = m i\nsun = t u"), invited("ann"))
    tab = ann.open_tab("/")
    tab.click("First words")
    tab.click("Start spelling")
    tab.click("Type ŋ")
    tab.press("enter")
    expect tab.is_focused("Sound 2, a")
    tab.type("Sound 2, a", "A")
    tab.click("Add an acute accent")
    expect tab.texts(css("output")) == ["ŋA\u{301}"]
    tab.click("Save and go on")
    expect tab.is_visible("Word 2 of 3") and tab.is_visible("“fish”")
    tab.click("Skip")
    tab.click("Skip")
    expect tab.texts(css(".own-words p")) == ["ŋA\u{301}", "Not spelled", "Not spelled"]
    expect tab.is_visible("You've spelled 1 of 3 words")

    tab.click("Keep spelling")
    expect tab.is_visible("Word 2 of 3") and tab.attribute(css("progress"), "value") == "1"
    tab.click("All my words")
    tab.click("moon")
    tab.type("Sound 1, ŋ", "\u{f1} ")
    tab.click("Save and go on")
    expect saved_by(ann, id) == ["\u{f1} |A\u{301}", "|", "|"]
    tab.click("Rounds")
    expect tab.is_visible("You've spelled 1 of 3 words")
  })
}

test "a speaker is told that others may guess who wrote a word" with scenarios, test_tabs {
  play(() => {
    (id, (ann, _)) = (opened_round(signed_in("admin"), "no = ʔ a"), invited("ann"))
    expect ann.open_tab("/rounds/{id}")
      .texts(css(".privacy"))[0]
      .ends_with(
        "shown without your name. If only a few people spell a word, others may be able to guess who wrote it."
      )
  })
}

test "a speaker is asked before a box is saved empty, and told if one is too full"
    with scenarios, test_tabs {
  play(() => {
    (id, (ann, _)) = (opened_round(signed_in("admin"), "no = a ʔ"), invited("ann"))
    tab = ann.open_tab("/rounds/{id}/spell/1")
    tab.type("Sound 1, a", "a")
    tab.type("Sound 2, ʔ", "far too many letters")
    tab.click("Save and go on")
    expect tab.is_visible("Use up to 12 letters and accents for one sound.")
    tab.type("Sound 2, ʔ", "")
    tab.click("Save and go on")
    expect tab.is_visible("Write nothing for /ʔ/?")
    tab.click("Go back")
    expect saved_by(ann, id) == ["|"]
    tab.click("Save and go on")
    tab.click("Yes, save it")
    expect saved_by(ann, id) == ["a|"] and tab.is_visible("You've spelled 1 of 1 word")
  })
}

test "a speaker goes on to the next word, whatever the network loses" with scenarios, test_tabs {
  play(() => {
    (id, (ann, _)) = (opened_round(signed_in("admin"), "yes = e\nno = o"), invited("ann"))
    tab = ann.open_tab("/rounds/{id}/spell/1")
    tab.type("Sound 1, e", "é")
    tab.set_network(each(:lost_request(1), :lost_reply(1), :repeat(5s)))
    tab.click("Save and go on")
    wait(45s)
    expect saved_by(ann, id) == ["é", ""] and tab.is_visible("Word 2 of 2")
  })
}

test "an accent goes on a selected letter, and doesn't replace it" with scenarios, test_tabs {
  play(() => {
    (id, (ann, _)) = (opened_round(signed_in("admin"), "yes = e"), invited("ann"))
    spell(ann, id, ["e"])
    tab = ann.open_tab("/rounds/{id}/spell/1")
    tab.press_in("Sound 1, e", "ctrl+a")
    tab.click("Add a tilde")
    expect tab.value("Sound 1, e") == "e\u{303}"
  })
}

test "someone with only a keyboard puts an extra letter in the first box"
    with scenarios, test_tabs {
  play(() => {
    (id, (ann, _)) = (opened_round(signed_in("admin"), "moon = ŋ a"), invited("ann"))
    tab = ann.open_tab("/rounds/{id}/spell/1")
    tab.type("Sound 2, a", "a")
    tab.press_in("Sound 1, ŋ", "down")
    for _ in 0..5 {
      if not tab.is_focused("Type ŋ") { tab.press("tab") }
    }

    tab.press("enter")
    expect tab.texts(css("output")) == ["ŋa"] and tab.is_focused("Sound 1, ŋ")
  })
}

test "an unsaved spelling is still in its box after a reload, but doesn't count"
    with scenarios, test_tabs {
  play(() => {
    (admin, (ann, _)) = (signed_in("admin"), invited("ann"))
    id = opened_round(admin, "moon = ŋ a")
    tab = ann.open_tab("/rounds/{id}/spell/1")
    tab.type("Sound 1, ŋ", "ng")
    wait(5s)
    tab.reload()
    expect tab.value("Sound 1, ŋ") == "ng" and saved_by(ann, id) == ["|"]

    // The facilitator hasn't started either.
    progress = admin.open_tab("/rounds/{id}/progress")
    expect progress.texts(css(".stats > :last-child > *")) == ["Not started", "2"]
  })
}

test "the next person on a shared device sees nothing of what was typed there"
    with scenarios, test_tabs {
  play(() => {
    (admin, (_, ann_id), _) = (signed_in("admin"), invited("ann"), invited("bo"))
    id = opened_round(admin, "yes = e\nno = o")
    tab = open_tab("/rounds/{id}/spell/1")
    sign_in_by_form(tab, "ann", "a-password")
    tab.type("Sound 1, e", "saved")
    tab.click("Save and go on")
    tab.type("Sound 1, o", "unsaved")
    wait(5s)
    if each(true, false) {
      tab.click("Sign out")
    } else {
      admin.send(Server.people.set_disabled(ann_id, true))
      expect becomes_true(2m, () => tab.is_visible("Your session has ended."))
    }

    sign_in_by_form(tab, "bo", "a-password")
    expect not tab.screen().contains("saved")
    for (number, box) in [(2, "Sound 1, o"), (1, "Sound 1, e")] {
      tab.visit("/rounds/{id}/spell/{number}")
      expect tab.value(box) == ""
    }
  })
}
