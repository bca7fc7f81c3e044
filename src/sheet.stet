// Every spelling in a closed round as a spreadsheet, for the project's own records.
import csv
import server/backend { User }
import ../share/letters { Spelling }
import ../share/word { Word }
import ./access
import ./access { Attempt }
import ./results { group_by_word }
import ./state { State }

export query of_round(user: User, db: State, id: Text) -> Text {
  round = access.round(db, user, id, :take_part)
  sheet_of(round.words, access.attempts(db, user, id))
}

fn sheet_of(words: [Word], attempts: [Attempt]) -> Text {
  by_word = group_by_word(attempts)
  var sheet = csv.Writer.for_people(',', [:words, :words, :words, :words])
  sheet.write_row(["Meaning", "Sounds", "Written", "Sound by sound"])
  for word in words {
    for spelling in by_word.get(word.id) else [] { sheet.write_row(row_for(word, spelling)) }
  }

  // Without this mark at the start, Excel garbles every accent.
  "\u{feff}{sheet.take_text()}"
}

// Spellings go in angle brackets, as linguists write them. A spreadsheet would otherwise change one
// that starts with an apostrophe or a hyphen, and both are common for a glottal stop.
fn row_for(word: Word, spelling: Spelling) -> List<Text> {
  [
    word.meaning,
    "/{word.sounds.join(" ")}/",
    "⟨{spelling.join("")}⟩",
    spelling.map(letters => "⟨{letters}⟩").join(" "),
  ]
}
