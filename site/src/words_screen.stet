// How people wrote each whole word.
import browser
import fields
import icons { Icon }
import extra/data_table
import ../../share/tally { WordTally, agreement }
import ../../src/account
import ../../src/results
import ../../src/rounds
import ../../src/sheet
import ./count_row { CountRow }
import ./layout { Shell }
import ./round_header { RoundHeader }
import ./search { word_search }
import ./sound_row { SoundRow }

// What the table sorts and searches. `agreement` is none if nobody spelled the word.
data Row { position: Size, meaning: Text, sounds: Text, search_text: Text, agreement: Int? }

Row is fields.Fields

fn row_for(position: Size, tally: WordTally, search_text: Str) -> Row {
  Row {
    position,
    meaning: tally.word.meaning,
    sounds: tally.word.sounds.join(""),
    search_text,
    agreement: if tally.counts.is_empty() { none } else { agreement(tally.counts).percent() },
  }
}

view WordsScreen(id: Text) at "/rounds/{id}/words" in Shell {
  live me = await Server.account.me()
  live round = await Server.rounds.one(id)
  live found = await Server.results.of_round(id)
  live altered = await Server.sheet.altered_words(id)
  var query = data_table.Query {}
  live search = word_search(@found.words, @query.search)
  live rows =
    List.filled_by(@found.words.size, i => row_for(i, @found.words[i], @search.table_texts[i]))

  // "As written" isn't sorted, and is drawn from the tallies, so its field can be the one that's
  // searched.
  live columns = [
    data_table.column("meaning", "Meaning", cell_class: "wrap", searchable: false),
    data_table.column("sounds", "Sounds", searchable: false),
    data_table.column("search_text", "As written", sortable: false, cell_class: "wrap"),
    data_table.column("agreement", "Agreement", searchable: false),
  ]
  live table =
    data_table.table(@rows, row => "{row.position}", @columns, @query, on.query: @query = value)

  fn download() {
    text = await Server.sheet.of_round(id)
    Files.download(File([text], "spellings.csv"))
  }

  <RoundHeader round={@round} me={@me}/>
  <data_table.DataTable table={@table} label="Words as written">
    view buttons() {
      <button
        aria-describedby={if not @altered.is_empty() { "download-notice" }}
        on.click={await download()}
      >
        <Icon name={icons.download}/>"Download"
      </button>
      if not @altered.is_empty() { <DownloadNotice meanings={@altered}/> }
    }
    view cell(row, field) {
      tally = @found.words.get(row.position) else return
      match field {
        "meaning" => "{row.meaning}"
        "sounds" => <div class="sounds"><SoundRow sounds={tally.word.sounds}/></div>
        "search_text" => <CountRow counts={tally.counts}/>
        else => if row.agreement is some(percent) { "{percent}%" }
      }
    }
  </data_table.DataTable>
}

view DownloadNotice(meanings: [Text]) {
  <p id="download-notice" class="alert warning">
    "So that it's safe to open, the download adds an apostrophe to some spellings of "
    {meanings.map(meaning => "“{meaning}”").join(", ")}
    ". It isn't a glottal stop. This screen shows what was really written."
  </p>
}
