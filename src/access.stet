// Who may see and do what. Handlers don't test the caller themselves.
part of state

// What the owner has appointed someone to. One person may be both, and so may the owner.
pub data Duties { is_designer: Bool = false, is_operator: Bool = false }

pub fn State.duties_of(self, member_id: Str) -> Duties {
  // The routes and the rules both call this, so only this claim would notice a mistake in it.
  claim result == (@staff.row(member_id) else Duties { is_designer: false, is_operator: false })

  @staff.get(member_id) else Duties {}
}

pub fn State.appoint(edit self, member_id: Str, duties: Duties) {
  if duties == Duties {} { @staff.remove(member_id) } else { @staff.put(member_id, duties) }
}

// The ids of those who have a duty.
pub fn State.staff_ids(self) -> List<Text> { @staff.all().keys() }
