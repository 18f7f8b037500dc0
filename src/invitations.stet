// An unaccepted invitation lasts only while its sender could still send it.
import server/backend { Staff, Tx }
import server/members
import ./roles { Role }
import ./state { database, State }

// The lowest role that may invite someone as `offered`.
pub table lowest_sender(offered: Role) -> Role {
  :student           => :teacher
  :teacher or :admin => :admin
}

// Removes someone who hasn't accepted, which ends their link and frees their address.
pub fn withdraw(edit db: State, edit tx: Tx, staff: Staff, id: Str) {
  members.withdraw_invitation(edit tx, id, members.as_staff(staff), database)
  db.names.remove(id)
  db.invited_by.remove(id)
  for set_id in db.sets.all().keys() { db.extensions.remove((set_id, id)) }
}

// Withdraws the invitations that this sender can no longer send, and returns how many there were.
pub fn withdraw_lapsed(edit db: State, edit tx: Tx, staff: Staff, sender_id: Str) -> Int {
  sender = tx.members.get(sender_id) else panic("the caller has just changed this account")
  var count = 0
  for id in db.invited_by.all().keys() {
    if db.invited_by.get(id) != sender_id { continue }
    invitee = tx.members.get(id) else panic("an invitation goes with its account")
    if sender.disabled or sender.role < lowest_sender(roles.with_rank(invitee.role)).rank() {
      withdraw(edit db, edit tx, staff, id)
      count += 1
    }
  }

  count
}
