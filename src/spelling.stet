// A speaker's own spellings.
import calls { Edit }
import server/backend { User }
import server/private_rows { Private }
import ../share/letters { Spelling, is_unwritten }
import ../share/word { Word }
import ./access
import ./roles { Role }
import ./state { State }

// Until the word is spelled, `spelling` has a blank for each sound.
pub data OwnWord { word: Word, spelling: Spelling, is_spelled: Bool }

fn own_word(db: State, user: User, round_id: Str, word: Word) -> OwnWord {
  saved = access.own_spelling(db, user, round_id, word.id)
  blank: Spelling = word.sounds.map(_ => "")
  OwnWord { word, is_spelled: saved is not none, spelling: saved else blank }
}

export query mine(user: User, db: State, id: Text) -> List<OwnWord> {
  claim succeeds == (db.rounds.row(id) is some(saved) and access.is_shown_to(user, saved))

  // Nobody is told that they've spelled a word when they haven't.
  claim if succeeds {
    every own in result {
      if own.is_spelled { db.spellings.row((id, user.id, own.word.id)) is not none }
    }
  }

  // Whatever `save` has stored for one of the round's words reads back the same.
  claim if succeeds {
    db.rounds.row(id) is some(saved)
      and result.size == saved.words.size
      and every i, word in saved.words {
        result[i].word == word and every typed: Spelling {
          if db.spellings.row((id, user.id, word.id)) == Private(user.id, typed) {
            result[i].is_spelled and result[i].spelling == typed
          }
        }
      }
  }

  access.round(db, user, id, :take_part).words.map(word => own_word(db, user, id, word))
}

// What was typed is saved as it is. Nothing trims it or normalizes it.
export mutation save(
  user: User,
  edit db: State,
  id: Text,
  word_id: Text,
  change: Edit<Spelling>,
) -> Spelling {
  // `over` gives what was typed whenever it succeeds, so this says that just that is stored.
  claim if succeeds {
    db.spellings.row((id, user.id, word_id)) == Private(user.id, result) and every seen: Spelling {
      (change.over(seen) catch _ { result }) == result
    }
  }

  // It touches no other spelling.
  claim if succeeds {
    db.spellings.differs_only_at(old db.spellings, (id, user.id, word_id))
  }

  // A speaker's spelling is accepted, unless it doesn't fit its word or is from a screen that's
  // behind.
  claim if user.role >= Role.speaker.rank()
      and (old db).rounds.row(id) is some(saved)
      and saved.stage is :open
      and saved.word(word_id) is some(asked) {
    if change.over(own_word(old db, user, id, asked).spelling) returns typed {
      succeeds
        == (typed.size == asked.sounds.size and any letters in typed { not is_unwritten(letters) })
    }
  }

  word = access.word_to_spell(db, user, id, word_id)
  spelling = change.over(own_word(db, user, id, word).spelling)
  if spelling.size != word.sounds.size {
    fail calls.invalid("A spelling needs one entry for each of the word's sounds.")
  }

  if spelling.all(letters => is_unwritten(letters)) {
    fail calls.invalid("Write at least one letter, or skip this word.")
  }

  db.spellings.put((id, user.id, word_id), Private(user.id, spelling))
  spelling
}
