// Chooses the order in which a crowd's members leave, until the crowd is measured afresh.

import ./crowd { Crowd }
import ./quotas { Quotas }

// There are quotas if some parts are held. Then the crowd's background has to set those aside.
pub type Stage { pub readonly crowd: Crowd, quotas: Quotas? }
  claim if @quotas is some(quotas) { quotas.cells() == @crowd.members.size }

pub fn Stage.new(take crowd: Crowd, take quotas: Quotas?) -> Stage {
  proved require if quotas is some(given) { given.cells() == crowd.members.size }
  claim result.crowd.members == old crowd.members

  Stage { crowd, quotas }
}

pub fn Stage.remove_next(edit self) -> Size {
  proved require @crowd.members.has(true)
  claim never panics
  claim (old @crowd).has(result)
  claim @crowd.members == (old @crowd.members).with_item_at(result, false)

  var held: Size? = none
  if edit @quotas is some(quotas) { held = quotas.next_cell(@crowd) }
  member = held else @crowd.tightest()
  @crowd.remove(member)
  if edit @quotas is some(quotas) { quotas.remove(member) }
  member
}
