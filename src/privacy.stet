// Proves that replies don't give spellings away, by making each reply twice on data that differs
// only in a secret. Refusals are compared too. Nothing calls this code.
//
// Add each new query that takes `db` here. Those that read the list of members can't be called from
// a proof, so they're left to access.tests, as the mutations are.
import server/backend { User }
import server/private_rows { Private }
import ../share/letters { Spelling }
import ./access
import ./access { Attempt }
import ./account
import ./alphabets
import ./results
import ./rounds
import ./sheet
import ./spelling
import ./state { State }
import ./written { saved_in }

type Outcome<T, E> = replied(T) | refused(E)

fn outcome<T, E>(f: fn() -> T fails E) -> Outcome<T, E> {
  :replied(f() catch failure { return :refused(failure) })
}

// ## Before a round closes

// Someone's spelling of a word, which is none if they haven't spelled it.
pub data Secret { round_id: Text, speaker_id: Text, word_id: Text, spelling: Spelling? }

// This doesn't ask access.stet, or a mistake there would change the rule along with the code.
fn is_hidden(db: State, user: User, secret: Secret) -> Bool {
  secret.speaker_id != user.id and db.rounds.get(secret.round_id)?.stage != :closed
}

fn write(edit db: State, secret: Secret) {
  key = (secret.round_id, secret.speaker_id, secret.word_id)
  match secret.spelling {
    some(letters) => db.spellings.put(key, Private(secret.speaker_id, letters))
    none => db.spellings.remove(key)
  }
}

// Whatever the user's role, and whichever round they ask about, they get the same tallies and the
// same download.
pub fn results_keep_secret(edit db: State, user: User, secret: Secret, id: Text) -> ProofOnly<Bool>
    fails nothing {
  claim result

  if not is_hidden(db, user, secret) { return proof_only(true) }
  before = copy db
  write(edit db, secret)
  if id == secret.round_id { return results_name_nobody(before, db, user, id) }

  proof written.same_rows(before, db, id)
  (speakers_before, speakers) = (results.speakers_in(before, id), results.speakers_in(db, id))
  prove speakers_before == speakers
  prove speakers_before.size == speakers.size
  prove have_same_spellings(before, db, id)
  results_name_nobody(before, db, user, id)
}

pub fn other_queries_keep_secret(
  edit db: State,
  user: User,
  secret: Secret,
  id: Text,
  alphabet_id: Text,
) -> ProofOnly<Bool> fails nothing {
  claim result

  if not is_hidden(db, user, secret) { return proof_only(true) }
  before = copy db
  write(edit db, secret)
  me = same(before, db, it => account.me(user, it))
  round_list = same(before, db, it => rounds.list(user, it))
  round = same(before, db, it => rounds.one(user, it, id))
  own_words = same(before, db, it => spelling.mine(user, it, id))
  alphabet_list = same(before, db, it => alphabets.list(user, it, id))
  alphabet = same(before, db, it => alphabets.one(user, it, id, alphabet_id))
  proof_only(me and round_list and round and own_words and alphabet_list and alphabet)
}

fn same<T, E>(a: State, b: State, ask: fn(State) -> T fails E) -> ProofOnly<Bool> {
  (first, second) = (outcome(() => ask(a)), outcome(() => ask(b)))
  proof_only(identical(first, second))
}

fn same_results(a: State, b: State, user: User, id: Text) -> ProofOnly<Bool> {
  tallies = same(a, b, it => results.of_round(user, it, id))
  download = same(a, b, it => sheet.of_round(user, it, id))
  notice = same(a, b, it => sheet.altered_words(user, it, id))
  proof_only(tallies and download and notice)
}

// ## After it closes

// If the same spellings were written by as many people, the tallies and the download are the same,
// whoever wrote which. Until the round closes, they needn't even be the same spellings.
pub fn results_name_nobody(a: State, b: State, user: User, id: Text) -> ProofOnly<Bool>
    fails nothing {
  claim if have_same_spellings(a, b, id)
      and (not is_closed(a, id)
        or results.speakers_in(a, id).size == results.speakers_in(b, id).size) {
    result
  }

  _ = same_attempts(a, b, user, id)
  same_results(a, b, user, id)
}

spec fn is_closed(db: State, id: Text) -> Bool { db.rounds.row(id)?.stage == :closed }

spec fn have_same_spellings(a: State, b: State, id: Text) -> Bool {
  identical(a.rounds, b.rounds)
    and if is_closed(a, id) { is_permutation(saved_in(a, id), saved_in(b, id)) }
}

fn same_attempts(a: State, b: State, user: User, id: Text) -> ProofOnly<Bool> fails nothing {
  claim if have_same_spellings(a, b, id) { result }

  first = outcome(() => access.attempts(a, user, id))
  second = outcome(() => access.attempts(b, user, id))
  proof {
    if have_same_spellings(a, b, id) {
      prove (first is :replied(_)) == (second is :replied(_))
      if first is :replied(x) and second is :replied(y) {
        only_order(x, y, saved_in(a, id), saved_in(b, id))
        prove identical(x, y)
      } else {
        prove identical(first, second)
      }
    }
  }

  proof_only(identical(first, second))
}

// Sorting leaves no trace of the order that a list began in.
proof fn only_order(x: [Attempt], y: [Attempt], unsorted_x: [Attempt], unsorted_y: [Attempt]) {
  require is_permutation(x, unsorted_x),
    is_permutation(y, unsorted_y),
    is_permutation(unsorted_x, unsorted_y)
  require x.sorted((p, q) => p < q), y.sorted((p, q) => p < q)
  claim identical(x, y)

  prove is_permutation(x, y)

  permutation_sorted(x, y, (p, q) => p < q)
}
