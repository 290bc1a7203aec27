// Chooses what to try next, in seeking the widest margin or guard. Each try is a whole search, so
// both bisections save tries in the same two ways. They stop within 1%, and once they're far below
// the largest half-width they try the geometric mean, so that one very wide row doesn't cost a
// search for each of its bits. That's put off because a sampled search may be lucky at any width.
//
// `next_margin` and `next_guard` differ in when they do those. Sampled answers depend on every
// step, so making them agree would change some tables.

// A table was found for `kept`, and none for `missed`. No row's half-width is above `largest`.
pub data Bracket { kept: Int, missed: Int, largest: Int, is_sampled: Bool }

// Room to spare is never said to be the most, so this stops within 1% even after full searches.
// It only tries the geometric mean after a sampled search, and ten halvings down from `largest`.
pub fn Bracket.next_margin(self) -> Int? {
  if @is_within_one_percent() { return none }
  ceiling = @missed - 1
  if @is_sampled and ceiling < @largest / 1000 { @geometric_middle(ceiling) } else { @middle() }
}

// A guard has to be exact after full searches, so only sampled ones stop within 1%. The steps can't
// change an exact answer, so any search tries the geometric mean, six halvings down from `largest`.
// Six is no rule, but a switch after two made more sampled lists of sizes worse than better.
pub fn Bracket.next_guard(self) -> Int? {
  if @untried() == 0 or (@is_sampled and @is_within_one_percent()) { return none }
  if @missed <= @largest / 64 { @geometric_middle(@missed) } else { @middle() }
}

fn Bracket.untried(self) -> Int { @missed - @kept - 1 }

fn Bracket.is_within_one_percent(self) -> Bool { @untried() <= @kept / 100 }

fn Bracket.middle(self) -> Int { @kept + @untried().ceil_div(2) }

// Returns about the geometric mean of `kept` and `high`, or the plain middle if they're close.
fn Bracket.geometric_middle(self, high: Int) -> Int {
  if @kept < high / 4 { geometric_mean(@kept, high) } else { @middle() }
}

fn geometric_mean(low: Int, high: Int) -> Int {
  require 0 <= low < high / 4

  (low + 1).isqrt() * high.isqrt()
}
