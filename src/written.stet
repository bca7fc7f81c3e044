// What people have written, in the words that claims use. None of this is built. It picks rows out
// of the whole table, and shares no code with the walks that it judges.
import server/private_rows { Private }
import ../share/letters { Spelling }
import ./access { Attempt }
import ./state { State }

// A row of `State.spellings`, with its round, speaker and word.
pub type Row = ((Text, Text, Text), Private<Spelling>)

pub spec fn rows_in(db: State, round_id: Str) -> [Row] {
  db.spellings.entries().filter(row => row.0.0 == round_id)
}

pub spec fn inside(stored: Private<Spelling>) -> Spelling {
  stored.read(private_rows.read_as(stored.owner)) else []
}

pub spec fn attempt_in(row: Row) -> Attempt {
  Attempt { word_id: row.0.2, spelling: inside(row.1) }
}

// Every spelling that's saved for a round, whoever wrote it.
pub spec fn saved_in(db: State, round_id: Str) -> [Attempt] {
  rows_in(db, round_id).map(attempt_in)
}

// A list that has each of a round's rows once, and no other, differs from `rows_in` only in order.
pub proof fn are_rows_in(db: State, round_id: Str, rows: [Row]) {
  require rows.all_distinct(row => row.0)
  require every row in rows {
    row.0.0 == round_id and identical(db.spellings.row(row.0), some(row.1))
  }

  require every key: (Text, Text, Text) {
    if key.0 == round_id and db.spellings.row(key) is not none {
      any row in rows { row.0 == key }
    }
  }

  claim is_permutation(rows, rows_in(db, round_id))

  entries = db.spellings.entries()
  wanted = rows_in(db, round_id)
  filter_is(entries, row => row.0.0 == round_id)
  prove every row in rows { entries.has(row) }
  prove every row in rows { wanted.has(row) }
  prove every row in wanted { rows.has(row) }
  prove every row in rows + wanted { rows.count_of(row) == wanted.count_of(row) } by {
    at_most_once(rows, row)
    at_most_once(wanted, row)
    count_of_positive(rows, row)
    count_of_positive(wanted, row)
  }
}

proof fn at_most_once(rows: [Row], row: Row) {
  require rows.all_distinct(it => it.0)
  claim rows.count_of(row) <= 1

  if rows.size > 0 {
    at_most_once(rows[..rows.size - 1], row)
    count_of_positive(rows[..rows.size - 1], row)
  }
}

// A change to other rounds leaves this one's spellings as they were.
pub proof fn same_rows(a: State, b: State, round_id: Str) {
  require every key: (Text, Text, Text) {
    if key.0 == round_id { identical(a.spellings.row(key), b.spellings.row(key)) }
  }

  claim is_permutation(rows_in(a, round_id), rows_in(b, round_id))
  claim is_permutation(saved_in(a, round_id), saved_in(b, round_id))

  filter_is(a.spellings.entries(), row => row.0.0 == round_id)
  are_rows_in(b, round_id, rows_in(a, round_id))
  permutation_map(rows_in(a, round_id), rows_in(b, round_id), attempt_in)
}
