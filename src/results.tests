import server/scenarios { TestClient }
import ../share/tally { Count }
import ./account { joined, signed_in }
import ./main { play }
import ./people { invited }
import ./rounds { opened_round }
import ./spelling { spell }

// Ann is a speaker, and Cy is on the committee.
pub data Village { id: Text, admin: TestClient, ann: TestClient, cy: TestClient }

// A closed round that's small enough to count by hand. Ann and Cy have keyboards that encode "á"
// differently, and Cy's phone adds a space. Nobody spells the last word.
pub fn village() -> Village {
  (admin, (ann, _), (cy, _)) = (signed_in("admin"), invited("ann"), invited("cy", :committee))
  id = opened_round(admin, "moon = a ŋ a\nroot = a n g a\nno = n a ʔ\nmother = n a\nowl = u")
  spell(ann, id, ["a|ng|a", "a|n|g|a", "n|\u{e1}|", "n|a"])
  spell(cy, id, ["a|ng|a ", "a|n|g|a", "n|a\u{301}|", "N|a"])
  spell(admin, id, ["a|ŋ|a", "", "n|a|'"])
  admin.send(Server.rounds.close(id))
  Village { id, admin, ann, cy }
}

fn listed(counts: [Count]) -> Text { counts.map(it => "{it.letters}={it.times}").join(" ") }

test "every spelling of each sound is tallied, and none from another round" with scenarios {
  play(() => {
    Village { id, admin, ann, .. } = village()
    spell(ann, opened_round(admin, "another = a"), ["aa"])
    results = ann.send(Server.results.of_round(id))
    expect results.speakers == 3
    expect results.sounds.map(it => "{it.sound}: {listed(it.counts)}")
      == ["a: a=13 \u{e1}=2", "g: g=2", "n: n=6 N=1", "u: ", "ŋ: ng=2 ŋ=1", "ʔ: =2 '=1"]
    expect results.words.map(it => listed(it.counts))
      == ["anga=2 aŋa=1", "anga=2", "n\u{e1}=2 na'=1", "Na=1 na=1", ""]
    expect joined("mal").send(Server.results.of_round(id)) fails e and e.kind is :forbidden
  })
}

test "there are no tallies before closing, even for a facilitator" with scenarios {
  play(() => {
    admin = signed_in("admin")
    expect admin.send(Server.results.of_round(opened_round(admin, "yes = e"))) fails e
      and e.message == "Everyone's spellings stay private until this round closes."
  })
}
