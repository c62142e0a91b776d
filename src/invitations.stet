// Sending and ending invitations. One lasts only as long as its sender is an owner who can sign in,
// or someone who was leaving could invite another address of theirs.
import server/backend { Staff, Tx }
import server/members
import server/password_reset
import ./roles { Role }
import ./state { database, State, UserName }

// If they've been invited already, this ends the old link, and the invitation becomes the sender's.
pub fn send(sender: Staff, edit db: State, edit tx: Tx, name: UserName, email: Str, role: Role) {
  member = password_reset.invite(edit tx, email, members.as_staff(sender), database)
  members.set_role(edit tx, member.id, role.rank(), members.as_staff(sender), database)
  db.names.put(member.id, name)
  db.invited_by.put(member.id, tx.user_id)
}

pub fn withdraw(staff: Staff, edit db: State, edit tx: Tx, id: Str) {
  members.withdraw_invitation(edit tx, id, members.as_staff(staff), database)
  db.names.remove(id)
  db.invited_by.remove(id)
}

// One with no recorded sender may be theirs, so it goes too.
pub fn withdraw_all_from(staff: Staff, edit db: State, edit tx: Tx, sender_id: Str) {
  for member in tx.members.list().items {
    if member.invited and (db.invited_by.get(member.id) else sender_id) == sender_id {
      withdraw(staff, edit db, edit tx, member.id)
    }
  }
}
