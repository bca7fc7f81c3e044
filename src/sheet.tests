import test_tabs
import server/scenarios { TestClient }
import ./account { signed_in }
import ./main { play }
import ./results { Village, village }
import ./rounds { opened_round }
import ./spelling { spell }

// The download's rows, without its heading.
pub fn downloaded(member: TestClient, id: Str) -> List<List<Text>> {
  csv.rows(member.send(Server.sheet.of_round(id)), ',')[1..].list()
}

test "the download has every spelling exactly as it was typed" with scenarios, test_tabs {
  play(() => {
    Village { id, ann, .. } = village()
    tab = ann.open_tab("/rounds/{id}/words")
    tab.click("Download")
    file = copy tab.downloads()[0]
    expect file.body.starts_with("\u{feff}")

    // Quotes around a cell are optional in CSV.
    expect file.text().replace("\"", "").lines() == [
      "Meaning,Sounds,Written,Sound by sound",
      "moon,/a ŋ a/,⟨anga⟩,⟨a⟩ ⟨ng⟩ ⟨a⟩",
      "moon,/a ŋ a/,⟨anga ⟩,⟨a⟩ ⟨ng⟩ ⟨a ⟩",
      "moon,/a ŋ a/,⟨aŋa⟩,⟨a⟩ ⟨ŋ⟩ ⟨a⟩",
      "root,/a n g a/,⟨anga⟩,⟨a⟩ ⟨n⟩ ⟨g⟩ ⟨a⟩",
      "root,/a n g a/,⟨anga⟩,⟨a⟩ ⟨n⟩ ⟨g⟩ ⟨a⟩",
      "no,/n a ʔ/,⟨na'⟩,⟨n⟩ ⟨a⟩ ⟨'⟩",
      "no,/n a ʔ/,⟨na\u{301}⟩,⟨n⟩ ⟨a\u{301}⟩ ⟨⟩",
      "no,/n a ʔ/,⟨n\u{e1}⟩,⟨n⟩ ⟨\u{e1}⟩ ⟨⟩",
      "mother,/n a/,⟨Na⟩,⟨N⟩ ⟨a⟩",
      "mother,/n a/,⟨na⟩,⟨n⟩ ⟨a⟩",
    ]
  })
}

// Returns the download's cell for a word of one sound that was spelled this way.
fn cell_for(typed: Str) -> Text {
  admin = signed_in("admin")
  id = opened_round(admin, "no = ʔ")
  spell(admin, id, [typed])
  admin.send(Server.rounds.close(id))
  [[_, _, written, by_sound]] = downloaded(admin, id) else panic("not one row")
  expect written == by_sound
  written
}

test "signs that mean something to a spreadsheet come through as they were typed" with scenarios {
  play(() => {
    typed = each("'a", "-a", "=1+1", "@", "007", "a,b", "a;b", "a\"b")
    expect cell_for(typed) == "⟨{typed}⟩"
  })
}

// This is the one exception. A spreadsheet that splits its cells at semicolons would otherwise run
// what a speaker typed.
test "a formula's sign after a comma or a semicolon gets an apostrophe" with scenarios {
  play(() => {
    (typed, cell) = each(("a;=1+1", "⟨a;'=1+1⟩"), ("a,-", "⟨a,'-⟩"))
    expect cell_for(typed) == cell and csv.unescape_formula(cell) == "⟨{typed}⟩"
  })
}

test "there's no download before closing" with scenarios {
  play(() => {
    admin = signed_in("admin")
    expect admin.send(Server.sheet.of_round(opened_round(admin, "yes = e"))) fails e
      and e.kind is :forbidden
  })
}
