import tasks
import test_tabs { css }
import server/scenarios { becomes_true }
import ./account { joined, signed_in }
import ./helpers/steps { as_seen, close_round, opened_round, saving, spell }
import ./main { play }
import ./people { invited }
import ./rounds
import ./spelling

test "a facilitator follows everyone's progress, and closes the round" with scenarios, test_tabs {
  play(() => {
    (admin, (ann, _), (bo, _), _) =
      (signed_in("admin"), invited("ann"), invited("bo"), joined("mal"))
    spell(bo, opened_round(admin, "another = a"), ["a"])
    id = opened_round(admin, "yes = e\nno = o")
    tab = admin.open_tab("/rounds/{id}")
    tab.click("Progress")
    spell(ann, id, ["e", "o"])
    spell(bo, id, ["", "u"])
    rows: List<Text> = ["ann", "2 of 2", "bo", "1 of 2", "Facilitator", "0 of 2"]
    expect becomes_true(30s, () => tab.texts(css("td")) == rows)
    expect tab.texts(css(".stats dd")) == ["1", "1", "1"]
    spell(admin, id, ["e"])
    expect becomes_true(30s, () => tab.texts(css(".stats dd")) == ["1", "2", "0"])

    tab.click("Close round")
    tab.click("Close it")
    expect ann.send(Server.rounds.one(id)).stage is :closed
    expect admin.send(Server.rounds.open(as_seen(admin, id))) fails e
      and e.message.contains("already been opened")
  })
}

test "only a facilitator sees progress or closes a round" with scenarios, test_tabs {
  play(() => {
    (id, (cy, _)) = (opened_round(signed_in("admin"), "yes = e"), invited("cy", :committee))
    tab = cy.open_tab("/rounds/{id}")
    expect not ["Progress", "Close round", "Round options", "People"].any(it => tab.is_visible(it))
    expect cy.send(Server.progress.list(id)) fails e and e.kind is :forbidden
    expect cy.send(Server.rounds.close(id)) fails e and e.kind is :forbidden
  })
}

test "a round isn't closed until someone has spelled" with scenarios {
  play(() => {
    admin = signed_in("admin")
    expect admin.send(Server.rounds.close(opened_round(admin, "yes = e"))) fails e
      and e.message.contains("Nobody has spelled")
  })
}

test "a speaker whose save is overtaken by the closing is told so" with scenarios, test_tabs {
  play(() => {
    (admin, (ann, _)) = (signed_in("admin"), invited("ann"))
    id = opened_round(admin, "yes = e")
    spell(ann, id, ["e"])
    tab = ann.open_tab("/rounds/{id}/spell/1")
    tab.type("Sound 1, e", "é")
    tab.set_network(:late_request(2s))
    tab.click("Save and go on")
    close_round(admin, id)
    expect becomes_true(
      10s,
      () => tab.is_visible("This round has closed, so that spelling wasn't saved."),
    )
    expect ann.send(Server.spelling.mine(id))[0].spelling == ["e"]
  })
}

test "when saves race the closing, just those that were accepted are kept" with scenarios {
  play(() => {
    admin = signed_in("admin")
    id = opened_round(admin, "yes = e")
    spell(admin, id, ["e"])
    speakers = ["ann", "bo"].map(name => invited(name).0)
    call = saving(speakers[0], id, 0, "é")
    replies = simulate(only: [], () => tasks.map_index(3, i => {
      if i == 2 { admin.post_call(Server.rounds.close(id)) } else { speakers[i].post_call(call) }
    }))

    for i, speaker in speakers {
      is_kept = speaker.send(Server.spelling.mine(id))[0].is_spelled
      expect replies[i].status() == if is_kept { 200 } else { 403 }
    }
  })
}
