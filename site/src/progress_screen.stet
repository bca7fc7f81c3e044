// Shows a facilitator how many words each person has spelled.
import fields
import extra/data_table
import ../../src/account
import ../../src/progress
import ../../src/rounds
import ./layout { Shell }
import ./round_header { RoundHeader }

data Row { id: Text, name: Text, spelled: Int }

Row is fields.Fields

view ProgressScreen(id: Text) at "/rounds/{id}/progress" in Shell {
  live me = await Server.account.me()
  live round = await Server.rounds.one(id)
  live everyone = await Server.progress.list(id)
  live total = @round.words.size
  live rows = @everyone.map(it => Row { id: it.id, name: it.name, spelled: it.spelled })
  live columns = [data_table.column("name", "Name"), data_table.column("spelled", "Words spelled")]
  live table = data_table.table(@rows, row => row.id, @columns, default_sort: "-spelled,name")

  <RoundHeader round={@round} me={@me}/>
  <dl class="stats">
    <div><dt>"Finished"</dt><dd>"{@rows.count(row => row.spelled == @total)}"</dd></div>
    <div><dt>"Partway"</dt><dd>"{@rows.count(row => 0 < row.spelled < @total)}"</dd></div>
    <div><dt>"Not started"</dt><dd>"{@rows.count(row => row.spelled == 0)}"</dd></div>
  </dl>
  <data_table.DataTable table={@table} label="Progress" cards={false}>
    view cell(row, field) {
      if field == "name" {
        {row.name}
      } else {
        <span class="meter">
          <progress aria-hidden="true" value={row.spelled} max={@total}></progress>
          <span>"{row.spelled} of {@total}"</span>
        </span>
      }
    }
  </data_table.DataTable>
}
