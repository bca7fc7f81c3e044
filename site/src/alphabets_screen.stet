// A round's candidate alphabets, side by side.
import fields
import icons { Icon }
import extra/data_table
import ../../share/alphabet { Choice, choice_for }
import ../../share/fit { fit_in, sound_fit }
import ../../share/places { Place, is_disputed, places_by_sound, places_by_way }
import ../../share/tally { Results }
import ../../src/account
import ../../src/alphabets { ShownCandidate }
import ../../src/results
import ../../src/rounds
import ./fit_figures { FitFigures }
import ./layout { Shell }
import ./lettering { NeverUsed, Tile }
import ./new_alphabet { NewAlphabetDialog }
import ./round_header { RoundHeader }
import ./sides { in_words }

view AlphabetsScreen(id: Text) at "/rounds/{id}/alphabets" in Shell {
  live me = await Server.account.me()
  live round = await Server.rounds.one(id)
  live found = await Server.results.of_round(id)
  live listed = await Server.alphabets.list(id)
  live fits = Map.of(@listed, it => (it.id, sound_fit(it.alphabet.choices, @found).part))
  live ranked = @listed.sorted_by(it => -@fits[it.id])
  var is_adding = false

  <RoundHeader round={@round} me={@me}/>
  <div class="row">
    <p class="muted">
      "The closest to people's habits comes first. Only the committee sees these drafts."
    </p>
    <button class="primary end" on.click={@is_adding = true}>
      <Icon name={icons.plus}/>"New alphabet"
    </button>
  </div>
  if @listed.is_empty() {
    <div class="empty">
      <Icon name={icons.case_sensitive}/>
      <h2>"No candidate alphabets yet"</h2>
      <p>"Start from the letters that people favor, and see which words would look the same."</p>
    </div>
  }
  <ul class="cards">
    for candidate in @ranked {
      <CandidateCard round_id={id} candidate={candidate} found={@found}/>
    }
  </ul>
  if @ranked.size > 1 { <Differences candidates={@ranked} found={@found}/> }
  if @is_adding {
    <NewAlphabetDialog round_id={id} found={@found} on.close={@is_adding = false}/>
  }
}

view CandidateCard(round_id: Text, candidate: ShownCandidate, found: Results) {
  <li class="card candidate">
    <hgroup>
      <h2>
        <a class="card-link" href="/rounds/{round_id}/alphabets/{candidate.id}">
          {candidate.alphabet.name}
        </a>
      </h2>
      <p>"by {candidate.author}"</p>
    </hgroup>
    <FitFigures choices={candidate.alphabet.choices} found={found}/>
    if not candidate.alphabet.note.is_blank() {
      <p class="note muted">{candidate.alphabet.note}</p>
    }
  </li>
}

data Row { sound: Text }

Row is fields.Fields

// The table cuts off whatever doesn't fit in a column, so one with exceptions is wider, and wraps.
fn least_width(candidate: ShownCandidate) -> data_table.Width {
  if candidate.alphabet.choices.any(choice => not choice.exceptions.is_empty()) { 220 } else { 120 }
}

fn column_for(candidate: ShownCandidate) -> data_table.Column {
  data_table.column(
    candidate.id,
    candidate.alphabet.name,
    width: least_width(candidate),
    cell_class: "wrap",
    has_data: false,
  )
}

view Differences(candidates: [ShownCandidate], found: Results) {
  live places = places_by_sound(found)
  live rows = found.sounds.map(it => Row { sound: it.sound }).filter(row => {
    is_disputed(
      candidates.map(it => copy choice_for(it.alphabet.choices, row.sound)),
      @places[row.sound],
    )
  })

  live columns =
    [data_table.column("sound", "Sound", sortable: false, width: 80)] + candidates.map(column_for)
  live all_widths = candidates.sum(it => Int(least_width(it)))
  live table = data_table.table(@rows, row => row.sound, @columns, is_paged: false)

  <section>
    <hgroup>
      <h2>"Where they differ"</h2>
      <p>"Each percentage is how often people wrote the sound as that alphabet would."</p>
    </hgroup>
    <data_table.Table
      table={@table}
      label="Where they differ"
      empty="They all write each sound of the test words the same way."
      cards={false}
      class="pin-first"
    >
      // Percentages give all the spare room to the alphabets, and none to Sound.
      view header(index, column) {
        if candidates.first_where(it => it.id == column.field) is some(candidate) {
          <th
            class="name"
            scope="col"
            style.width="{100.0 * F64(least_width(candidate)) / F64(@all_widths)}%"
          >
            {column.label}
          </th>
        } else {
          <data_table.Header table={@table} index={index} column={column}/>
        }
      }
      view cell(row, field) {
        if candidates.first_where(it => it.id == field) is some(candidate) {
          <ChoiceCell
            choice={choice_for(candidate.alphabet.choices, row.sound)}
            places={@places[row.sound]}
          />
        } else {
          <span class="sound">{row.sound}</span>
        }
      }
    </data_table.Table>
  </section>
}

view ChoiceCell(choice: Choice, places: [Place]) {
  live decided = places_by_way(choice, places)

  <Tile letters={choice.letters_of(choice.usual_way())}/>
  if @decided[choice.usual_way()].is_empty() {
    " "
    <NeverUsed/>
  }
  <span class="muted">
    " {fit_in(choice, places).percent()}%"
    if not choice.exceptions.is_empty() { " in all" }
  </span>
  for way, exception in choice.exceptions {
    <div class="exception">
      <Tile letters={choice.letters_of(way)}/>
      <span class="where">
        " {in_words(exception.left, exception.right)} "
        if @decided[way].is_empty() { <NeverUsed/> }
      </span>
    </div>
  }
}
