import test_tabs
import server/scenarios { TestClient }
import ./account { signed_in }
import ./main { play }
import ./results { Village, village }
import ./rounds { opened_round }

// The download's rows, without its heading.
pub fn downloaded(member: TestClient, id: Str) -> List<List<Text>> {
  csv.rows(member.send(Server.sheet.of_round(id)), ',')[1..].list()
}

test "the download has every spelling exactly as it was typed" with scenarios, test_tabs {
  play(() => {
    Village { id, ann, .. } = village()
    tab = ann.open_tab("/rounds/{id}/words")
    tab.click("Download")
    file = copy tab.downloads()[0]
    expect file.body.starts_with("\u{feff}")

    // Quotes around a cell are optional in CSV.
    expect file.text().replace("\"", "").lines() == [
      "Meaning,Sounds,Written,Sound by sound",
      "moon,/a ŋ a/,⟨anga⟩,⟨a⟩ ⟨ng⟩ ⟨a⟩",
      "moon,/a ŋ a/,⟨anga ⟩,⟨a⟩ ⟨ng⟩ ⟨a ⟩",
      "moon,/a ŋ a/,⟨aŋa⟩,⟨a⟩ ⟨ŋ⟩ ⟨a⟩",
      "root,/a n g a/,⟨anga⟩,⟨a⟩ ⟨n⟩ ⟨g⟩ ⟨a⟩",
      "root,/a n g a/,⟨anga⟩,⟨a⟩ ⟨n⟩ ⟨g⟩ ⟨a⟩",
      "no,/n a ʔ/,⟨na'⟩,⟨n⟩ ⟨a⟩ ⟨'⟩",
      "no,/n a ʔ/,⟨na\u{301}⟩,⟨n⟩ ⟨a\u{301}⟩ ⟨⟩",
      "no,/n a ʔ/,⟨n\u{e1}⟩,⟨n⟩ ⟨\u{e1}⟩ ⟨⟩",
      "mother,/n a/,⟨Na⟩,⟨N⟩ ⟨a⟩",
      "mother,/n a/,⟨na⟩,⟨n⟩ ⟨a⟩",
    ]
  })
}

test "there's no download before closing" with scenarios {
  play(() => {
    admin = signed_in("admin")
    expect admin.send(Server.sheet.of_round(opened_round(admin, "yes = e"))) fails e
      and e.kind is :forbidden
  })
}
