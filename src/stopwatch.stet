// Measures the time between lull's looks at the command.
//
// lull looks at least once a tick. A much longer gap means that lull itself was held up: the job
// was suspended, or a write was waiting for a slow reader. That time isn't held against the
// command. But a pause runs on through noise meanwhile, and has to be taught in full.
import ./history { Pause }

pub const tick = 250ms

// The most that a gap counts toward a stop. It leaves room for a timer that's a little late.
const longest_lap = tick + 50ms

// After a longer gap, output may have been waiting for so long that its pauses can't be trusted.
const longest_harmless_gap = tick + 1s

// What the time between two looks adds to the silence, and how much of that can't lead to a stop.
pub data Lap { length: Pause, excused: Pause = 0s } where excused <= length

pub type Stopwatch { pub readonly last_look: MonotonicTime, pub readonly was_held_up: Bool = false }

pub fn Stopwatch.new(now: MonotonicTime) -> Stopwatch { Stopwatch { last_look: now } }

// `waited` is how much of the time since the last lap went on waiting for lull's reader, and
// `expects_noise` is whether any of the user's rules is a noise rule.
pub fn Stopwatch.lap(edit self, now: MonotonicTime, waited: Pause, expects_noise: Bool) -> Lap {
  spec passed = now - old @last_look

  // No time is counted that hasn't passed, or counted twice.
  claim result.length <= passed and @last_look == now

  // With noise, a lap that can be learned from is measured in full. Any other is, up to 0.3 s.
  claim result.length
    == if expects_noise and passed <= 1250ms { passed } else { min(passed, 300ms) }

  // With noise, none of the wait counts toward a stop, and the rest does, up to 0.3 s.
  claim result.length - result.excused
    == min(if expects_noise { passed - waited } else { passed }, 300ms)

  // One of over 1.25 s is noticed, and isn't forgotten.
  claim @was_held_up == (old @was_held_up or passed > 1250ms)

  gap = now - @last_look
  @last_look = now
  if is_holdup(gap) { @was_held_up = true }
  if expects_noise { lap_with_noise(gap, waited) } else { plain_lap(gap) }
}

fn is_holdup(gap: Duration) -> Bool { gap > longest_harmless_gap }

// With no noise rule, the output that lull was writing has ended the silence. So a silence has at
// most one wait for the reader in it, and it's enough to cut that short.
fn plain_lap(gap: Duration) -> Lap { Lap { length: min(gap, longest_lap) } }

// Noise doesn't end a silence, so even short waits for the reader would add up to a stop. They're
// excused, but stay in the lap's length, since a good run has to teach its whole pause. A hold-up
// is still cut short, as that run teaches nothing.
fn lap_with_noise(gap: Duration, waited: Pause) -> Lap {
  length = if is_holdup(gap) { longest_lap } else { gap }
  Lap { length, excused: length - min(gap - waited, longest_lap) }
}

test "ordinary laps count in full, and a hold-up hardly at all" {
  began = MonotonicTime.distant_past()
  var stopwatch = Stopwatch.new(began)
  expect stopwatch.lap(began + 251ms, 0s, false) == Lap { length: 251ms }
  expect stopwatch.lap(began + 252ms, 1ms, false) == Lap { length: 1ms }
  expect stopwatch.lap(began + 1s, 0s, false) == Lap { length: 300ms } and not stopwatch.was_held_up
  expect stopwatch.lap(began + 1h, 0s, false) == Lap { length: 300ms } and stopwatch.was_held_up
  expect stopwatch.lap(began + 1h + 5ms, 0s, false) == Lap { length: 5ms } and stopwatch.was_held_up
}

test "with noise, the time beside a wait for the reader still counts, however long that wait is" {
  waited = each(0s, 1us, 10ms, 1s, 1h)
  began = MonotonicTime.distant_past()
  var stopwatch = Stopwatch.new(began)
  lap = stopwatch.lap(began + waited + 2ms, waited, expects_noise: true)
  expect lap.length - lap.excused == 2ms
}
