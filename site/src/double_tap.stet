// Stet drops a press that comes just after one on another control in the same place, as the second
// half of a double tap. A quick turn on the road looks just like that, so the arrows opt out.
//
// But a double tap that closes a dialog or turns the plate mustn't take a step on the street that
// it uncovers. So the arrows are guarded from then until the player has tried a step or gone back.
pub var is_guarding_arrows = true

pub fn guard_arrows() { @is_guarding_arrows = true }

pub fn free_arrows() { @is_guarding_arrows = false }
