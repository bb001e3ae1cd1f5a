// Decides when it's worth recording positions in a tally, from the counting that a call has done.
// Nothing here can change an answer, only how long it takes.

must only panic explicitly

// Recording a count costs far more than repeating it, so a call's first few are left out.
const unrecorded_counts = 8

// Taking a census costs about as much for each sibling as walking past this many.
const census_price = 16

pub type TallyBudget {
  unrecorded_counts_left: Size = unrecorded_counts,

  // How many siblings with other names have been passed on long walks, less the price of each
  // census so far.
  credit: Size = 0,

  // What the credit was when it last fell short of a census.
  credit_that_fell_short: Size = 0,
}

pub fn TallyBudget.new() -> TallyBudget { TallyBudget {} }

// Uses up one of the counts that aren't worth recording. Returns false if none is left.
pub fn TallyBudget.use_unrecorded_count(edit self) -> Bool {
  if @unrecorded_counts_left == 0 { return false }
  @unrecorded_counts_left -= 1
  true
}

// Notes that a long walk has passed this many siblings with other names.
pub fn TallyBudget.add_long_walk(edit self, others: Size) {
  @credit = Size.of(@credit + others) else panic("no call passes 2^56 siblings")
}

// Returns the most siblings that a census may count now, or none if it's too soon to try one.
//
// Long walks pay for each census, so a count that stops early never walks all of a far longer row.
// After a row proves too long, the credit has to double before the next try. So the tries cost less
// than the walks, and the walks cost at most a few censuses of each row.
pub fn TallyBudget.census_limit(self) -> Size? {
  if @credit / 2 < @credit_that_fell_short { none } else { @credit / census_price }
}

// Later counts all use the tally, so that they find what the census has recorded.
pub fn TallyBudget.pay_for_census(edit self, siblings: Size) {
  require @census_limit() is some(limit) and siblings <= limit

  @credit -= siblings * census_price
  @unrecorded_counts_left = 0
}

// Notes that a row had more siblings than `census_limit` allowed.
pub fn TallyBudget.postpone_census(edit self) { @credit_that_fell_short = @credit }
