import test_tabs { css }
import server/scenarios
import ./account { signed_in }
import ./helpers/samples { Community, round_of_no, two_keyboards, village }
import ./helpers/steps { closed_round, downloaded, opened_round }
import ./main { play }
import ./people { invited }

test "the download has every spelling exactly as it was typed" with scenarios, test_tabs {
  play(() => {
    Community { id, ann, .. } = village()
    tab = ann.open_tab("/rounds/{id}/words")
    tab.click("Download")
    file = copy tab.downloads()[0]
    expect file.body.starts_with("\u{feff}")

    // Quotes around a cell are optional in CSV.
    expect file.text().replace("\"", "").lines() == [
      "Meaning,Sounds,Written,Sound by sound",
      "moon,/a ŋ a/,⟨anga⟩,⟨a⟩ ⟨ng⟩ ⟨a⟩",
      "moon,/a ŋ a/,⟨anga ⟩,⟨a⟩ ⟨ng⟩ ⟨a ⟩",
      "moon,/a ŋ a/,⟨aŋa⟩,⟨a⟩ ⟨ŋ⟩ ⟨a⟩",
      "root,/a n g a/,⟨anga⟩,⟨a⟩ ⟨n⟩ ⟨g⟩ ⟨a⟩",
      "root,/a n g a/,⟨anga⟩,⟨a⟩ ⟨n⟩ ⟨g⟩ ⟨a⟩",
      "no,/n a ʔ/,⟨na'⟩,⟨n⟩ ⟨a⟩ ⟨'⟩",
      "no,/n a ʔ/,⟨na\u{301}⟩,⟨n⟩ ⟨a\u{301}⟩ ⟨⟩",
      "no,/n a ʔ/,⟨n\u{e1}⟩,⟨n⟩ ⟨\u{e1}⟩ ⟨⟩",
      "mother,/n a/,⟨Na⟩,⟨N⟩ ⟨a⟩",
      "mother,/n a/,⟨na⟩,⟨n⟩ ⟨a⟩",
    ]
  })
}

// Returns the download's cell for a word of one sound that was spelled this way.
fn cell_for(typed: Str) -> Text {
  admin = signed_in("admin")
  id = closed_round(admin, "no = ʔ", [typed])
  [[_, _, written, by_sound]] = downloaded(admin, id) else panic("not one row")
  expect written == by_sound
  written
}

test "signs that mean something to a spreadsheet come through as they were typed" with scenarios {
  play(() => {
    typed = each("'a", "-a", "=1+1", "@", "007", "a,b", "a;b", "a\"b")
    expect cell_for(typed) == "⟨{typed}⟩"
  })
}

// This is the one exception. A spreadsheet that splits its cells at semicolons would otherwise run
// what a speaker typed.
test "a formula's sign after a comma or a semicolon gets an apostrophe" with scenarios {
  play(() => {
    (typed, cell) = each(("a;=1+1", "⟨a;'=1+1⟩"), ("a,-", "⟨a,'-⟩"))
    expect cell_for(typed) == cell and csv.unescape_formula(cell) == "⟨{typed}⟩"
  })
}

test "a notice names the words that the download adds an apostrophe to" with scenarios, test_tabs {
  play(() => {
    (admin, (ann, _)) = (signed_in("admin"), invited("ann"))
    words = "one = k a\ntwo = k a\nthree = k a"
    id = closed_round(admin, words, [], others: [(ann, ["k;=|a", "k,|-a", "-k|a"])])
    expect downloaded(ann, id).map(row => row[2]) == ["⟨k;'=a⟩", "⟨k,'-a⟩", "⟨-ka⟩"]

    tab = ann.open_tab("/rounds/{id}/words")
    expect tab.texts(css("td .tile")) == ["k;=a", "k,-a", "-ka"]
    expect tab.texts(css("#download-notice")) == [
      "So that it's safe to open, the download adds an apostrophe to some spellings of “one”, “two”. It isn't a glottal stop. This screen shows what was really written.",
    ]
  })
}

test "people's own apostrophes are kept as typed, and bring no notice" with scenarios, test_tabs {
  play(() => {
    admin = signed_in("admin")
    id = round_of_no(admin, two_keyboards)
    expect downloaded(admin, id).map(row => row[2]).join(" ")
      == "⟨'a⟩ ⟨'a⟩ ⟨ha⟩ ⟨ha⟩ ⟨ha⟩ ⟨\u{2019}a⟩ ⟨\u{2019}a⟩"

    tab = signed_in("speaker2").open_tab("/rounds/{id}")
    expect tab.texts(css(".own-words p")) == ["\u{2019}a"]
    tab.click("Words")
    expect tab.is_visible("Download") and tab.count(css(".alert")) == 0
  })
}

type Sign = Int where 0 <= it <= 11

// The Greek question mark is tallied as a semicolon, but isn't one in the download.
const signs: [Str] = [",", ";", "=", "-", "+", "@", "'", "\"", " ", "1", "\u{37e}", ""]

test "a word is named just when the download changes one of its spellings, and not its meaning" (
  drawn: List<(Bool, [[Sign; 2]; 2])>,
) {
  words = ["-ish", "\u{feff}a,\"=b\r"].map(it => Word { id: it, meaning: it, sounds: ["-", "=,@"] })
  attempts = drawn.map(((is_first, boxes)) => Attempt {
    word_id: words[if is_first { 0 } else { 1 }].id,
    spelling: boxes.map(box => box.map(sign => signs[sign]).join("")),
  })

  var expected = List<Meaning>()
  for word in words {
    typed = attempts.filter(it => it.word_id == word.id).map(it => it.spelling)
    exact = typed.map(it => "⟨{it[0]}{it[1]}⟩⟨{it[0]}⟩ ⟨{it[1]}⟩")
    rows = csv.rows(sheet_of([word], attempts), ',')
    if rows[1..].map(row => row[2] + row[3]) != exact { expected.push(word.meaning) }
  }

  expect altered_in(words, attempts) == expected
}

test "there's no download before closing" with scenarios {
  play(() => {
    admin = signed_in("admin")
    expect admin.send(Server.sheet.of_round(opened_round(admin, "yes = e"))) fails e
      and e.kind is :forbidden
  })
}
