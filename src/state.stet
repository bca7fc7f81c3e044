// What the server saves, and the rules that it follows. Rows are held in memory, and each change is
// synced to a log on disk before the reply is sent.
import server/members
import server/private_rows { Private }
import server/saved_state
import server/store
import ../share/alphabet { Alphabet }
import ../share/letters { Spelling }
import ../share/round { Details, Stage }
import ../share/word { Word, Words }
import ./roles { Role }
import ./rules

// A form shows the message that follows each `where`.
pub type UserName = Text
  where not it.is_blank() and it.char_count() <= 100, "Enter a name of up to 100 characters."

// `since` is when the round reached its stage.
pub data Round { details: Details, stage: Stage = :preparing, since: Moment, words: Words = [] }

pub fn Round.word(self, id: Str) -> Word? { @words.first_where(word => word.id == id) }

pub data Candidate { author_id: Text, alphabet: Alphabet }

pub type State {
  // By user id. Show these to others, and not email addresses.
  pub names: store.Table<Text, UserName> = store.Table(),
  pub rounds: store.Table<Text, Round> = store.Table(),  // by id

  // By round, speaker and word. Each row's owner is its speaker.
  pub spellings: store.Table<(Text, Text, Text), Private<Spelling>> = store.Table(),
  pub candidates: store.Table<(Text, Text), Candidate> = store.Table(),  // by round and id
}

pub State is store.Tables

pub const database = saved_state.Database<State>.new()

// Users sign in with an email address that they've shown is theirs. Their session is in a cookie.
pub const store_options: saved_state.Options = saved_state.Options {
  members: members.Options {
    token_transport: :cookie,
    names: :confirmed_emails,
    // This lets a facilitator who leaves be removed by another.
    top_role: Role.facilitator.rank(),
  },
}

pub State is saved_state.Stored {
  keeps_members = true
  keeps_jobs = true
  staff_role = Role.facilitator.rank()  // The lowest rank for an export that takes `Staff`.

  // This runs after every change, whichever mutation, job or sign-up made it. If a rule is broken,
  // nothing is saved.
  fn rules(before: State, after: State, edit tx: saved_state.Tx) {
    // A new table won't compile until it's listed here, as a reminder to give it a rule.
    State { names: _, rounds, spellings, candidates: _ } = after

    by_owner = rules.names_by_owner(before, after, tx)
    kept_by_owner = tx.keeps_rule("only a facilitator sets someone else's name", by_owner)
    proved require kept_by_owner

    by_facilitator = rules.rounds_by_facilitator(before, after, tx)
    kept_by_facilitator = tx.keeps_rule("only a facilitator changes a round", by_facilitator)
    proved require kept_by_facilitator

    moves_forward = rules.rounds_move_forward(before, after)
    kept_moves_forward = tx.keeps_rule("a round only moves forward", moves_forward)
    proved require kept_moves_forward

    words_fixed = rules.words_are_fixed(before, after)
    kept_words_fixed = tx.keeps_rule("a round's words don't change once it has opened", words_fixed)
    proved require kept_words_fixed

    // This is only checked, since a proof can't tell that a new id differs from the saved ones.
    tx.guard_rule("each of a round's words has its own id", rules.words_have_own_ids(before, after))

    rounds_stay = rules.spelled_rounds_stay(before, after)
    kept_rounds_stay = tx.keeps_rule("a round that has spellings is never deleted", rounds_stay)
    proved require kept_rounds_stay

    by_speaker = rules.spellings_by_speaker(before, after, tx)
    kept_by_speaker =
      tx.keeps_rule("only its speaker writes a spelling, and nobody deletes it", by_speaker)
    proved require kept_by_speaker

    while_open = rules.spellings_while_open(before, after)
    kept_while_open = tx.keeps_rule("spellings only change while their round is open", while_open)
    proved require kept_while_open

    // This one is written out here, since it looks inside private rows.
    fits_word = spellings.all_changes(before.spellings, ((round_id, _, word_id), _, now) => {
      row = now else return true
      round = rounds.get(round_id) else return false
      word = round.word(word_id) else return false
      row.read(private_rows.read_as(row.owner))?.size == word.sounds.size
    })

    kept_fits_word =
      tx.keeps_rule("a spelling has an entry for each of its word's sounds", fits_word)
    proved require kept_fits_word

    by_author = rules.alphabets_by_author(before, after, tx)
    kept_by_author =
      tx.keeps_rule("only the committee drafts alphabets, and each their own", by_author)
    proved require kept_by_author

    covers_sounds = rules.alphabets_cover_sounds(before, after)
    kept_covers_sounds =
      tx.keeps_rule("an alphabet has each sound of a closed round", covers_sounds)
    proved require kept_covers_sounds

    suit_round = rules.exceptions_suit_round(before, after)
    kept_suit_round = tx.keeps_rule(
      "a sound has up to six exceptions, each with a side, and naming only the round's sounds",
      suit_round,
    )
    proved require kept_suit_round
  }
}
