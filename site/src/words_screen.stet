// How people wrote each whole word.
import browser
import fields
import icons { Icon }
import extra/data_table
import ../../share/tally { WordTally, agreement }
import ../../src/account
import ../../src/results
import ../../src/rounds
import ../../src/sheet
import ./direction { direction }
import ./layout { Shell }
import ./round_header { RoundHeader }
import ./sounds { CountRow, SoundRow }

// What the table sorts and searches. `agreement` is none if nobody spelled the word.
data Row { position: Size, meaning: Text, sounds: Text, spellings: Text, agreement: Int? }

Row is fields.Fields

fn row_for(position: Size, tally: WordTally) -> Row {
  Row {
    position,
    meaning: tally.word.meaning,
    sounds: tally.word.sounds.join(""),
    spellings: tally.counts.flat_map(count => count.forms.map(form => form.letters)).join(" "),
    agreement: if tally.counts.is_empty() { none } else { agreement(tally.counts).percent() },
  }
}

view WordsScreen(id: Text) at "/rounds/{id}/words" in Shell {
  live me = await Server.account.me()
  live round = await Server.rounds.one(id)
  live found = await Server.results.of_round(id)
  live altered = await Server.sheet.altered_words(id)
  live rows = List.filled_by(@found.words.size, i => row_for(i, @found.words[i]))
  live columns = [
    data_table.column("meaning", "Meaning", cell_class: "wrap"),
    data_table.column("sounds", "Sounds"),
    data_table.column("spellings", "As written", sortable: false, cell_class: "wrap"),
    data_table.column("agreement", "Agreement", searchable: false),
  ]
  live table = data_table.table(@rows, row => "{row.position}", @columns)
  live search_direction = direction(@table.shown_query.search)

  // The table draws its own search box.
  task turn_search_box {
    restart on @search_direction

    document.query_selector("input[type=search]")?.set_attribute("dir", @search_direction)
  }

  fn download() {
    text = await Server.sheet.of_round(id)
    Files.download(File([text], "spellings.csv"))
  }

  <RoundHeader round={@round} me={@me}/>
  <data_table.DataTable table={@table} label="Words as written">
    view buttons() {
      <button
        aria-describedby={if not @altered.is_empty() { "download-notice" }}
        on.click={await download()}
      >
        <Icon name={icons.download}/>"Download"
      </button>
      if not @altered.is_empty() { <DownloadNotice meanings={@altered}/> }
    }
    view cell(row, field) {
      tally = @found.words.get(row.position) else return
      match field {
        "meaning" => "{row.meaning}"
        "sounds" => <div class="sounds"><SoundRow sounds={tally.word.sounds}/></div>
        "spellings" => <CountRow counts={tally.counts}/>
        else => if row.agreement is some(percent) { "{percent}%" }
      }
    }
  </data_table.DataTable>
}

view DownloadNotice(meanings: [Text]) {
  <p id="download-notice" class="alert warning">
    "So that it's safe to open, the download adds an apostrophe to some spellings of "
    {meanings.map(meaning => "“{meaning}”").join(", ")}
    ". It isn't a glottal stop. This screen shows what was really written."
  </p>
}
