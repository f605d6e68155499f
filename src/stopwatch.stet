// Measures the time between lull's looks at the command.
//
// lull looks at least once a tick. A much longer gap means that lull itself was held up: the job
// was suspended, or a write was waiting for a slow reader. That time isn't the command's silence.
import ./history { Pause }

pub const tick = 250ms

// The most that a gap counts for. It leaves room for a timer that's a little late.
const longest_lap = tick + 50ms

// After a longer gap, output may have been waiting for so long that its pauses can't be trusted.
const longest_harmless_gap = tick + 1s

pub type Stopwatch { pub readonly last_look: MonotonicTime, pub readonly was_held_up: Bool = false }

pub fn Stopwatch.new(now: MonotonicTime) -> Stopwatch { Stopwatch { last_look: now } }

// Returns how much of the time since the last lap counts as silence.
pub fn Stopwatch.lap(edit self, now: MonotonicTime) -> Pause {
  // No time is counted that hasn't passed, or counted twice.
  claim result <= now - old @last_look and @last_look == now

  // A hold-up counts for at most 0.3 s, and any shorter lap counts in full.
  claim result == min(now - old @last_look, 300ms)

  // One of over 1.25 s is noticed, and isn't forgotten.
  claim @was_held_up == (old @was_held_up or now - old @last_look > 1250ms)

  gap = now - @last_look
  @last_look = now
  if gap > longest_harmless_gap { @was_held_up = true }
  min(gap, longest_lap)
}

test "ordinary laps count in full, and a hold-up hardly at all" {
  began = MonotonicTime.distant_past()
  var stopwatch = Stopwatch.new(began)
  expect stopwatch.lap(began + 251ms) == 251ms
  expect stopwatch.lap(began + 252ms) == 1ms
  expect stopwatch.lap(began + 1s) == 300ms and not stopwatch.was_held_up
  expect stopwatch.lap(began + 1h) == 300ms and stopwatch.was_held_up
  expect stopwatch.lap(began + 1h + 5ms) == 5ms and stopwatch.was_held_up
}
