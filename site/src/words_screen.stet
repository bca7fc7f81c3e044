// How people wrote each whole word.
import browser
import fields
import icons { Icon }
import unicode
import extra/data_table
import ../../share/tally { WordTally, agreement }
import ../../src/account
import ../../src/results
import ../../src/rounds
import ../../src/sheet
import ./direction { direction }
import ./layout { Shell }
import ./round_header { RoundHeader }
import ./search { has_word, search_keys }
import ./sounds { CountRow, SoundRow }

// What the table sorts and searches. `agreement` is none if nobody spelled the word.
data Row {
  position: Size,
  meaning: Text,
  sounds: Text,
  spellings: Text,
  agreement: Int?,
  matched: Text = "",
}

Row is fields.Fields

fn row_for(position: Size, tally: WordTally) -> Row {
  Row {
    position,
    meaning: tally.word.meaning,
    sounds: tally.word.sounds.join(""),
    spellings: tally.counts.flat_map(count => count.forms.map(form => form.letters)).join(" "),
    agreement: if tally.counts.is_empty() { none } else { agreement(tally.counts).percent() },
  }
}

// The table's search depends on encoding. So each row is also given the search's words that it has
// in any encoding, just as they were typed, which the table then finds.
fn with_matches(rows: [Row], keys: [List<Text>], search: Str) -> List<Row> {
  wanted = unicode.words(search).map(word => (word, search_keys(word)))
  List.filled_by(rows.size, i => Row {
    ..rows[i],
    matched: wanted.filter(it => has_word(keys[i], it.1)).map(it => it.0).join(" "),
  })
}

view WordsScreen(id: Text) at "/rounds/{id}/words" in Shell {
  live me = await Server.account.me()
  live round = await Server.rounds.one(id)
  live found = await Server.results.of_round(id)
  live altered = await Server.sheet.altered_words(id)
  live rows = List.filled_by(@found.words.size, i => row_for(i, @found.words[i]))
  var query = data_table.Query {}
  live search = @query.search
  live keys = @rows.map(row => search_keys("{row.meaning} {row.sounds} {row.spellings}"))
  live searched = if @search.is_empty() { @rows } else { with_matches(@rows, @keys, @search) }
  live columns = [
    data_table.column("meaning", "Meaning", cell_class: "wrap", also_shows: ["matched"]),
    data_table.column("sounds", "Sounds"),
    data_table.column("spellings", "As written", sortable: false, cell_class: "wrap"),
    data_table.column("agreement", "Agreement", searchable: false),
  ]
  live table =
    data_table.table(@searched, row => "{row.position}", @columns, @query, on.query: @query = value)
  live search_direction = direction(@search)

  // The table draws its own search box.
  task turn_search_box {
    restart on @search_direction

    document.query_selector("input[type=search]")?.set_attribute("dir", @search_direction)
  }

  fn download() {
    text = await Server.sheet.of_round(id)
    Files.download(File([text], "spellings.csv"))
  }

  <RoundHeader round={@round} me={@me}/>
  <data_table.DataTable table={@table} label="Words as written">
    view buttons() {
      <button
        aria-describedby={if not @altered.is_empty() { "download-notice" }}
        on.click={await download()}
      >
        <Icon name={icons.download}/>"Download"
      </button>
      if not @altered.is_empty() { <DownloadNotice meanings={@altered}/> }
    }
    view cell(row, field) {
      tally = @found.words.get(row.position) else return
      match field {
        "meaning" => "{row.meaning}"
        "sounds" => <div class="sounds"><SoundRow sounds={tally.word.sounds}/></div>
        "spellings" => <CountRow counts={tally.counts}/>
        else => if row.agreement is some(percent) { "{percent}%" }
      }
    }
  </data_table.DataTable>
}

view DownloadNotice(meanings: [Text]) {
  <p id="download-notice" class="alert warning">
    "So that it's safe to open, the download adds an apostrophe to some spellings of "
    {meanings.map(meaning => "“{meaning}”").join(", ")}
    ". It isn't a glottal stop. This screen shows what was really written."
  </p>
}
