// Decides when a match starts to record what its walks through the tree have found.
//
// Most matches take only a walk or two, and recording one costs far more than repeating it. So the
// first few leave no record.

must only panic explicitly

pub type WarmUp { walks_left: Size }

pub fn WarmUp.new() -> WarmUp { WarmUp { walks_left: 8 } }

// Counts a walk, and returns whether to record it.
pub fn WarmUp.start_walk(edit self) -> Bool {
  if @walks_left == 0 { return true }
  @walks_left -= 1
  false
}
