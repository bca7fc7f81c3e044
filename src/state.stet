// What the server saves, and the rules that it follows. Rows are held in memory, and each change is
// synced to a log on disk before the reply is sent.
import server/members
import server/private_rows { Private }
import server/saved_state
import server/store
import ../share/alphabet { Alphabet }
import ../share/letters { Spelling }
import ../share/round { Details, Stage }
import ../share/word { Word, Words }
import ./roles { Role }

// A form shows the message that follows each `where`.
pub type UserName = Text
  where not it.is_blank() and it.char_count() <= 100, "Enter a name of up to 100 characters."

// `since` is when the round reached its stage.
pub data Round { details: Details, stage: Stage = :preparing, since: Moment, words: Words = [] }

pub fn Round.word(self, id: Str) -> Word? { @words.first_where(word => word.id == id) }

pub data Candidate { author_id: Text, alphabet: Alphabet }

pub type State {
  // By user id. Show these to others, and not email addresses.
  pub names: store.Table<Text, UserName> = store.Table(),
  pub rounds: store.Table<Text, Round> = store.Table(),  // by id

  // By round, speaker and word. Each row's owner is its speaker.
  pub spellings: store.Table<(Text, Text, Text), Private<Spelling>> = store.Table(),
  pub candidates: store.Table<(Text, Text), Candidate> = store.Table(),  // by round and id
}

pub State is store.Tables

pub const database = saved_state.Database<State>.new()

// Users sign in with an email address that they've shown is theirs. Their session is in a cookie.
pub const store_options: saved_state.Options = saved_state.Options {
  members: members.Options {
    token_transport: :cookie,
    names: :confirmed_emails,
    // This lets a facilitator who leaves be removed by another.
    top_role: Role.facilitator.rank(),
  },
}

pub State is saved_state.Stored {
  keeps_members = true
  keeps_jobs = true
  staff_role = Role.facilitator.rank()  // The lowest rank for an export that takes `Staff`.

  // This runs after every change, whichever mutation, job or sign-up made it. If a rule is broken,
  // nothing is saved.
  fn rules(before: State, after: State, edit tx: saved_state.Tx) {
    State { names, rounds, spellings, candidates } = after
    is_facilitator = tx.role >= Role.facilitator.rank()

    only_own_name = names.all_changes(before.names, (member_id, _, _) => member_id == tx.user_id)
    tx.guard_rule("only a facilitator sets someone else's name", only_own_name or is_facilitator)

    by_facilitator = rounds.all_changes(before.rounds, (_, _, _) => is_facilitator)
    tx.guard_rule("only a facilitator changes a round", by_facilitator)

    moves_forward = rounds.all_changes(
      before.rounds,
      (_, old_round, new_round) => is_step_forward(old_round?.stage, new_round?.stage),
    )
    tx.guard_rule("a round only moves forward", moves_forward)

    words_are_fixed = rounds.all_changes(before.rounds, (_, old_round, new_round) => {
      (some(was), some(now)) = (old_round, new_round) else return true
      was.stage is :preparing or now.words == was.words
    })

    tx.guard_rule("a round's words don't change once it has opened", words_are_fixed)

    keeps_spelled_rounds = rounds.all_changes(
      before.rounds,
      (id, _, new_round) => new_round is not none or spellings.count_under(id) == 0,
    )
    tx.guard_rule("a round that has spellings is never deleted", keeps_spelled_rounds)

    only_own_spellings = spellings.all_changes(before.spellings, (key, _, new_row) => {
      key.1 == tx.user_id and new_row?.owner == tx.user_id and tx.role >= Role.speaker.rank()
    })

    tx.guard_rule("only its speaker writes a spelling, and nobody deletes it", only_own_spellings)

    only_while_open = spellings.all_changes(
      before.spellings,
      (key, _, _) => before.rounds.get(key.0)?.stage == :open,
    )
    tx.guard_rule("spellings only change while their round is open", only_while_open)

    fits_word = spellings.all_changes(before.spellings, (key, _, new_row) => {
      row = new_row else return true
      round = rounds.get(key.0) else return false
      word = round.word(key.2) else return false
      row.read(private_rows.read_as(row.owner))?.size == word.sounds.size
    })

    tx.guard_rule("a spelling has an entry for each of its word's sounds", fits_word)

    only_own_alphabets = candidates.all_changes(before.candidates, (_, was, now) => {
      tx.role >= Role.committee.rank()
        and (was is none or was?.author_id == tx.user_id)
        and (now is none or now?.author_id == tx.user_id)
    })

    tx.guard_rule("only the committee drafts alphabets, and each their own", only_own_alphabets)

    covers_sounds = candidates.all_changes(before.candidates, (key, _, now) => {
      candidate = now else return true
      round = rounds.get(key.0) else return false
      round.stage is :closed and candidate.alphabet.covers(round.words)
    })

    tx.guard_rule("an alphabet has each sound of a closed round", covers_sounds)
  }
}

// A round's stage is none before it's created, and after it's deleted.
fn is_step_forward(from: Stage?, to: Stage?) -> Bool {
  match (from, to) {
    (none, some(:preparing)) | (some(:preparing), some(:open)) | (some(:open), some(:closed)) =>
      true
    (_, none) => from != :closed
    else => from == to
  }
}
