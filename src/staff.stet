// Who works in the shop. Being an owner is a role of an account, and duties are in a table.
part of state

// What the owner has appointed someone to. One person may be both, and so may the owner.
pub data Duties { is_designer: Bool = false, is_operator: Bool = false }

pub fn State.duties_of(self, member_id: Str) -> Duties {
  // The routes and the rules both call this, so only this claim would notice a mistake in it.
  claim result == (@staff.row(member_id) else Duties { is_designer: false, is_operator: false })

  @staff.get(member_id) else Duties {}
}

pub fn State.appoint(edit self, member_id: Str, duties: Duties) {
  if duties == Duties {} { @staff.remove(member_id) } else { @staff.put(member_id, duties) }
}

// The ids of those who have a duty.
pub fn State.staff_ids(self) -> List<Text> { @staff.all().keys() }

fn is_staff(is_an_owner: Bool, duties: Duties) -> Bool { is_an_owner or duties != Duties {} }

fn is_owner(tx: Tx, member_id: Str) -> Bool {
  tx.members.get(member_id) is some(member) and member.role >= owner_role
}
