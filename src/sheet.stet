// Every spelling in a closed round as a spreadsheet, for the project's own records.
import csv
import server/backend { User }
import ../share/letters { Spelling }
import ../share/word { Meaning, Word }
import ./access
import ./access { Attempt }
import ./results { group_by_word }
import ./state { State }

export query of_round(user: User, db: State, id: Text) -> Text {
  round = access.round(db, user, id, :take_part)
  sheet_of(round.words, access.attempts(db, user, id))
}

// The meanings of the words that have a spelling to which the download adds an apostrophe. It does
// so wherever a spreadsheet might run a formula, but here one reads as a glottal stop.
export query altered_words(user: User, db: State, id: Text) -> List<Meaning> {
  round = access.round(db, user, id, :take_part)
  altered_in(round.words, access.attempts(db, user, id))
}

fn altered_in(words: [Word], attempts: [Attempt]) -> List<Meaning> {
  by_word = group_by_word(attempts)
  words
    .filter(word => (by_word.get(word.id) else []).any(spelling => is_altered(word, spelling)))
    .map(word => word.meaning)
}

// Only the writer knows its rules, so this writes the row and reads back the spelling's two cells.
fn is_altered(word: Word, spelling: Spelling) -> Bool {
  row = row_for(word, spelling)
  var sheet = new_sheet()
  sheet.write_row(row)
  read_back = csv.rows(sheet.take_text(), ',') catch _ { panic("the writer's own row is valid") }
  read_back[0][2..] != row[2..]
}

fn new_sheet() -> csv.Writer { csv.Writer.for_people(',', [:words, :words, :words, :words]) }

fn sheet_of(words: [Word], attempts: [Attempt]) -> Text {
  by_word = group_by_word(attempts)
  var sheet = new_sheet()
  sheet.write_row(["Meaning", "Sounds", "Written", "Sound by sound"])
  for word in words {
    for spelling in by_word.get(word.id) else [] { sheet.write_row(row_for(word, spelling)) }
  }

  // Without this mark at the start, Excel garbles every accent.
  "\u{feff}{sheet.take_text()}"
}

// Spellings go in angle brackets, as linguists write them. A spreadsheet would otherwise change one
// that starts with an apostrophe or a hyphen, and both are common for a glottal stop.
fn row_for(word: Word, spelling: Spelling) -> List<Text> {
  [
    word.meaning,
    "/{word.sounds.join(" ")}/",
    "⟨{spelling.join("")}⟩",
    spelling.map(letters => "⟨{letters}⟩").join(" "),
  ]
}
