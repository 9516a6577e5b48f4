// Who can read an employee's sheet, and who once could.
import time { Date }
import server/backend { Tx, User }
import server/members { Member }
import ./account
import ./roles { Role }
import ./state { database, SavedFormerClerk, State }

pub data Clerk { key email: Text, name: Text, has_joined: Bool }
pub data FormerClerk { key email: Text, name: Text, until: Date }

// `present` includes those who could read it by taking up their invitation.
pub data Clerks { present: List<Clerk>, former: List<FormerClerk> }

export query mine(user: User) -> Clerks {
  // The accounts are read first, so that a clerk who stops meanwhile isn't missing from both lists.
  others = database.members().list().items.filter(member => member.id != user.id)
  db = database.state()

  var present = List<Clerk>(), former = List<(FormerClerk, Moment)>()
  for member in others {
    (email, name) = (member.name, account.name_of(db, member.id))
    if is_clerk(member) {
      present.push(Clerk { email, name, has_joined: not member.invited })
    } else if db.former_clerks.get(member.id) is some(saved) {
      former.push((FormerClerk { email, name, until: saved.until }, saved.at))
    }
  }

  former.sort_by(((clerk, at)) => (clerk.until, at))
  Clerks { present, former: former.reversed().map(((clerk, _)) => copy clerk) }
}

// Call this before an account is disabled, or given any role but a clerk's.
pub fn note_leaving(edit db: State, tx: Tx, id: Str) {
  if tx.members.get(id) is some(member) and is_clerk(member) and not member.invited {
    db.former_clerks.put(id, SavedFormerClerk { until: db.today(tx.now), at: tx.now })
  }
}

fn is_clerk(member: Member) -> Bool { member.role == Role.clerk.rank() and not member.disabled }
