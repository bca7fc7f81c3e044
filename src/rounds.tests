import test_tabs { css }
import server/scenarios { becomes_true, kill, start }
import ./account { signed_in }
import ./helpers/steps { as_seen, close_round, new_round, opened_round, spell, words_of }
import ./main { play }
import ./people { invited }
import ./words { Entry }

test "a facilitator starts a round, and changes its details" with scenarios, test_tabs {
  play(() => {
    tab = signed_in("admin").open_tab("/")
    expect tab.is_visible("No rounds yet")
    tab.click("New round")
    tab.type("Title", " ")
    tab.click("Create round")
    expect tab.is_visible("Enter a title of up to 80 characters.")
    tab.type("Title", "First words")
    tab.click("Create round")
    expect tab.texts(css("h1")) == ["First words"]

    tab.click("Round options")
    tab.click("Edit details")
    tab.type("Title", "River words")
    tab.click("Save")
    tab.click("Rounds")
    expect tab.texts(css("li h2")) == ["River words"]
  })
}

test "a round's details can change after it has opened or closed, and nothing else does"
    with scenarios {
  play(() => {
    admin = signed_in("admin")
    id = opened_round(admin, "moon = ŋ a")
    spell(admin, id, ["ng|a"])
    if each(true, false) { close_round(admin, id) }
    before = admin.send(Server.rounds.one(id))
    details = Details { title: "River words", instructions: "Take your time.", keys: "ŋ" }
    _ = admin.send(Server.rounds.describe(id, Edit.of(before.details, details)))
    expect admin.send(Server.rounds.one(id)) == ShownRound { ..before, details }
  })
}

test "a round that's being prepared is only for facilitators" with scenarios {
  play(() => {
    (id, (cy, _)) = (new_round(signed_in("admin")), invited("cy", :committee))
    expect cy.send(Server.rounds.list()).is_empty()
    expect cy.send(Server.rounds.one(id)) fails e and e.kind is :not_found
    expect new_round(cy) fails e and e.message == "Only a facilitator can do that."
  })
}

test "a round is created once, even if it's sent again after the server is killed" with scenarios {
  play(() => {
    admin = signed_in("admin")
    same_call = admin.with_header("idempotency-key", "k1")
    id = new_round(same_call)
    kill()
    start([])
    expect new_round(same_call) == id
    expect admin.send(Server.rounds.list()).size == 1
  })
}

test "a round appears for speakers when it's opened" with scenarios, test_tabs {
  play(() => {
    (admin, home) = (signed_in("admin"), invited("ann").0.open_tab("/"))
    id = new_round(admin)
    tab = admin.open_tab("/rounds/{id}")
    expect tab.is_disabled("Open for spelling")
    expect admin.send(Server.rounds.open(as_seen(admin, id))) fails e
      and e.message.contains("at least one word")

    tab.type("Meaning", "moon")
    tab.type("Sounds", "s a ŋ")
    tab.click("Add word")
    tab.click("Open for spelling")
    tab.click("Open it")
    expect becomes_true(30s, () => home.texts(css("li h2")) == ["First words"])
  })
}

test "a round isn't opened or deleted with a word that its facilitator hasn't seen" with scenarios {
  play(() => {
    admin = signed_in("admin")
    id = new_round(admin)
    seen = as_seen(admin, id)
    admin.send(Server.words.add_list(id, "moon = s a ŋ"))
    expect admin.send(Server.rounds.open(seen)) fails e and e.code == "changed_elsewhere"
    expect admin.send(Server.rounds.delete(seen)) fails e and e.code == "changed_elsewhere"
  })
}

test "every change to an open round's words is refused" with scenarios {
  play(() => {
    admin = signed_in("admin")
    id = opened_round(admin, "moon = s a")
    (word, entry) = (copy words_of(admin, id)[0], Entry { meaning: "moon", sounds: "s a" })
    replies = [
      admin.post_call(Server.words.add(id, entry)),
      admin.post_call(Server.words.add_list(id, "sun = t i")),
      admin.post_call(Server.words.update(id, word.id, Edit.of(entry, entry))),
      admin.post_call(Server.words.move(id, word.id, none)),
      admin.post_call(Server.words.remove(id, Seen.of(word))),
    ]
    expect replies.all(reply => reply.contains("already been opened"))
  })
}

test "a round with a slip in it can be copied for correcting, and deleted"
    with scenarios, test_tabs {
  play(() => {
    admin = signed_in("admin")
    id = opened_round(admin, "moon = s a n")
    tab = admin.open_tab("/rounds/{id}")
    tab.click("Round options")
    tab.click("Copy words to a new round")
    expect tab.is_visible("Being prepared") and tab.is_visible("Edit moon")

    tab.visit("/rounds/{id}")
    tab.click("Round options")
    tab.click("Delete round")
    tab.click("Delete")
    expect tab.texts(css("li h2")) == ["First words (copy)"]
  })
}

test "a copy's title says that it's one, if there's room" with scenarios {
  play(() => {
    admin = signed_in("admin")
    (size, added) = each((73, " (copy)"), (74, ""))
    title = "ŋ".repeat(size)
    id = admin.send(Server.rounds.duplicate(new_round(admin, title: title)))
    expect admin.send(Server.rounds.one(id)).details.title == "{title}{added}"
  })
}
