import test_tabs { css }
import server/scenarios { TestClient, kill, start }
import ./account { signed_in }
import ./main { play }
import ./people { invited }

pub fn new_round(facilitator: TestClient, title: Str = "First words") -> Text {
  facilitator.send(Server.rounds.create(Details { title }))
}

test "a facilitator starts a round, and changes its details" with scenarios, test_tabs {
  play(() => {
    tab = signed_in("admin").open_tab("/")
    expect tab.is_visible("No rounds yet")
    tab.click("New round")
    tab.type("Title", " ")
    tab.click("Create round")
    expect tab.is_visible("Enter a title of up to 80 characters.")
    tab.type("Title", "First words")
    tab.click("Create round")
    expect tab.texts(css("h1")) == ["First words"]

    tab.click("Round options")
    tab.click("Edit details")
    tab.type("Title", "River words")
    tab.click("Save")
    tab.click("Rounds")
    expect tab.texts(css("li h2")) == ["River words"]
  })
}

test "a round that's being prepared is only for facilitators" with scenarios {
  play(() => {
    (id, (cy, _)) = (new_round(signed_in("admin")), invited("cy", :committee))
    expect cy.send(Server.rounds.list()).is_empty()
    expect cy.send(Server.rounds.one(id)) fails e and e.kind is :not_found
    expect new_round(cy) fails e and e.message == "Only a facilitator can do that."
  })
}

test "a round is created once, even if it's sent again after the server is killed" with scenarios {
  play(() => {
    admin = signed_in("admin")
    same_call = admin.with_header("idempotency-key", "k1")
    id = new_round(same_call)
    kill()
    start([])
    expect new_round(same_call) == id
    expect admin.send(Server.rounds.list()).size == 1
  })
}
