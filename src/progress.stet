// How far each person has got, so that a facilitator knows when to close a round. This counts rows,
// and can't look inside them.
import server/backend { User }
import ./access
import ./account
import ./roles { Role }
import ./state { database }

pub data Progress { key id: Text, name: Text, spelled: Int }

// Lists everyone who has spelled in the round, or could.
export query list(user: User, id: Text) -> List<Progress> {
  db = database.state()
  _ = access.round(db, user, id, :run_rounds)
  var everyone = List<Progress>()
  for member in database.members().list().items {
    spelled = db.spellings.count_under((id, member.id))
    can_spell = member.role >= Role.speaker.rank() and not member.disabled and not member.invited
    if spelled > 0 or can_spell {
      everyone.push(Progress { id: member.id, name: account.name_of(db, member.id), spelled })
    }
  }

  everyone
}
