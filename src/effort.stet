// All of the limits on a search's time: its beam, its steps, and how long its cones may idle. A
// step is one cone passing through one band.

// The most corners that a round opens a cone at. That's at least both ends of two bands.
pub type Beam = Int where it >= 4

// A search takes about `beam * band_count` steps, so this keeps it to a second or so for all but
// the largest inputs.
pub fn default_beam(band_count: Int) -> Beam {
  require band_count > 0

  ((1 << 25) / band_count).clamp(64, 1 << 16)
}

pub const no_step_limit = Int.max_value()

// What wider beams may spend to avoid a refusal. The steps take five to ten seconds, and a round's
// corners take 200 MB at the widest.
pub const extra_steps = 1 << 29
pub const widest_extra_beam = 1 << 22

// On a nearly straight sensor, a thin cone can stay open to the last band and end nowhere, and so
// can the one from each corner after it. But such a cone may also end in the one long segment that
// fits, so they're only cut short once they've taken their share of steps.
const min_idle_gap = 64
const min_idle_steps = 1 << 25
const min_idle_steps_if_full = 1 << 28  // Such a search has its certainty to lose.
const hurried_look_ahead = 1024

// What it costs to choose a corner, or to keep and sort one more run of outputs. Counting these
// limits the memory too.
const steps_to_store = 32

pub type Effort {
  band_count: Size,
  max_steps: Int,
  idle_limit: i128,
  pub readonly steps: Int = 0,
  idle_steps: Int = 0,
}

// A wider beam may idle more, so that one that's wide enough never cuts a cone short.
pub fn Effort.new(beam: Int, band_count: Size, max_steps: Int = no_step_limit) -> Effort {
  Effort { band_count, max_steps, idle_limit: max(i128(beam) * band_count, min_idle_steps) }
}

pub fn Effort.step(edit self) { @steps += 1 }

pub fn Effort.store(edit self, count: Int) { @steps += steps_to_store * count }

pub fn Effort.is_spent(self) -> Bool { @steps >= @max_steps }

// Returns true if a cone has gone further since its last end than it went to reach that.
pub fn is_idle(steps_to_last_end: Int, steps_since: Int) -> Bool {
  steps_since > max(steps_to_last_end, min_idle_gap)
}

pub fn Effort.idle(edit self) { @idle_steps += 1 }

// Returns true if the next cone may go on for as long as it's open.
pub fn Effort.may_idle(self, is_sampled: Bool) -> Bool {
  @idle_steps < @idle_limit or (not is_sampled and @idle_steps < min_idle_steps_if_full)
}

// Returns how many bands to look through in aiming a start, since those cones stay open too.
pub fn Effort.look_ahead(self) -> Size {
  if @may_idle(is_sampled: true) { @band_count } else { hurried_look_ahead }
}
