import random
import ./rules
import ./templates

const policy = Policy { default: 10m, min_runs: 1, slack: 5s }

type Event = out(Text) | err(Text) | wait(Pause)

fn Watch.sit_through(edit self, time: Pause) {
  @note_idle(time)
  @pass_time(Lap { length: time })
}

fn Watch.allowance(self) -> Duration { @timeline.allowance(@history, @policy) }

fn play(
  events: [Event],
  known: History = History.new(),
  given: Str = "",
  ceiling: Duration? = none,
) -> Watch {
  var watch = Watch.new(known, Policy { ..policy, ceiling, rules: rules.parse(given) })
  for event in events {
    match event {
      :out(text) => watch.hear(:output, text)
      :err(text) => watch.hear(:error, text)
      :wait(time) => watch.sit_through(time)
    }
  }

  watch
}

fn pauses_of(events: [Event], given: Str = "") -> List<(Text, Pause)> {
  play(events, given: given).finish().longest.map((template, pause) => (copy template, pause))
}

fn taught_by(events: [Event]) -> History {
  var known = History.new()
  known.learn(play(events).finish())
  known
}

test "each pause belongs to the line before it, or to the start" {
  expect pauses_of([:wait(1s), :out("a\nb 1\n"), :wait(2s), :out("b 2\nc\n"), :wait(3s)])
    == [("", 1s), ("a", 0s), ("b *", 2s), ("c", 3s)]
}

test "the allowance follows the last line" {
  known = taught_by([:out("check 1\n"), :wait(1s), :out("link\n"), :wait(9m)])
  expect play([], known).allowance() == 5s
  expect play([:out("link\ncheck 2\n")], known).allowance() == 7s
  expect play([:out("check 2\nlink\n")], known).allowance() == 18m + 5s
  expect play([:out("check 2\nnew\n")], known).allowance() == 10m
}

test "a silence is overdue only once it's past its allowance" {
  expect not play([:out("a\n"), :wait(10m)]).should_stop()
  expect play([:out("a\n"), :wait(10m), :wait(1ms)]).should_stop()
  expect not play([:out("a\n"), :wait(6m), :out(" "), :wait(6m)]).should_stop()
}

test "a line that hasn't ended has a template too" {
  expect pauses_of([:out("link..."), :wait(9m), :out(" done\n"), :wait(1s)])
    == [("", 0s), ("link.", 9m), ("link. done", 1s)]
  expect pauses_of([:out("10%\r"), :wait(2s), :out("20%\rok\r\n"), :wait(1s)])
    == [("", 0s), ("*%", 2s), ("ok", 1s)]
}

test "a blank line leaves the line before it in force" {
  expect pauses_of([:out("link\n\n"), :wait(1s), :err(" \n"), :wait(9m)])
    == [("", 0s), ("link", 9m)]
}

test "the two streams' lines aren't mixed up" {
  expect pauses_of([:out("li"), :wait(1s), :err("warning\n"), :wait(2s), :out("nk\n"), :wait(3s)])
    == [("", 0s), ("li", 1s), ("warning", 2s), ("link", 3s)]
}

test "lines that come together on both streams may be read in either order" {
  known = taught_by([:err("warning\n"), :wait(1s), :out("link\n"), :wait(9m)])
  expect play([:out("link\n"), :wait(1ms), :err("warning\n")], known).allowance() == 18m + 5s
  expect play([:out("link\n"), :wait(1s), :err("warning\n")], known).allowance() == 7s
  expect pauses_of([:out("link\n"), :err("warning\n"), :wait(9m)])
    == [("", 0s), ("link", 9m), ("warning", 9m)]
}

test "only the start of an endless line is kept" {
  watch = play([:out("x".repeat(400)), :out("x".repeat(100_000)), :out("y")])
  expect watch.timeline.last_lines.map(line => line.text.size) == [512]
}

test "the last line doesn't depend on where the output was split" (a: List<u8>, b: List<u8>) {
  var whole = play([]), split = play([])
  whole.hear(:output, concat([a, "\nlink ", b]))
  split.hear(:output, concat([a, "\nli"]))
  split.hear(:output, concat(["nk ", b]))
  expect whole.timeline.last_lines == split.timeline.last_lines
}

test "a run that repeats a remembered one is never overdue" (steps: List<(Bool, Text, u32)>) {
  var events = List<Event>()
  for (is_error, text, ms) in steps {
    events.push(:wait(Duration.from_ms(ms)))
    events.push(if is_error { :err(text) } else { :out(text) })
  }

  known = taught_by(events)
  ceiling: Duration? = each(none, 1ms)
  for done in 0..=events.size {
    expect not play(events[..done], known, ceiling: ceiling).should_stop()
  }
}

// These make short lines, blank ones and unfinished ones, with gaps on both sides of the 50 ms in
// which two streams tie.
table Piece       | text: Str {
  a               | "a"
  b               | "b"
  newline         | "\n"
  carriage_return | "\r"
}

table Gap | length: Pause {
  no      | 0s
  tiny    | 1ms
  tie     | 50ms
  long    | 3s
}

data Write { gap: Gap, stream: Stream, pieces: [Piece; 3], count: PieceCount }
type PieceCount = Int where 1 <= it <= 3

fn Write.text(self) -> Text { @pieces[..@count].map(piece => piece.text).join("") }

fn draw_write(edit rng: random.Rng) -> Write {
  Write {
    gap: Gap.all[rng.below(4)],
    stream: Stream.all[rng.below(2)],
    pieces: [Piece.all[rng.below(3)], Piece.all[rng.below(3)], Piece.all[rng.below(4)]],
    count: 1 + rng.below(3),
  }
}

// NOTES.md's rules about lines, from the whole of the output so far, and with none of Watch's code.
fn model_last_lines(writes: [Write]) -> List<Text> {
  var lines: [Text; 2] = ["", ""], heard = List<(Stream, Text, Duration)>(), now = 0s
  for write in writes {
    now += write.gap.length
    edit line = lines[Int(write.stream)]
    for piece in write.pieces[..write.count] {
      if piece is :a | :b { line.add(piece.text) }
      if not line.is_empty() { heard.push((write.stream, copy line, now)) }
      if piece is :newline | :carriage_return { line.clear() }
    }
  }

  (stream, latest, at) = heard.last() else return [""]
  if heard.last_where(((other, _, _)) => other != stream) is some((_, rival, rival_at))
      and at - rival_at <= 50ms {
    return [rival, latest]
  }

  [latest]
}

test "the last lines and the silence match a plain model" (writes: List<Write>) {
  var watch = play([])
  for done, write in writes.first_items(40) {
    watch.sit_through(write.gap.length)
    expect watch.timeline.silence == write.gap.length
    watch.hear(write.stream, write.text())
    expect watch.timeline.last_lines.map(line => copy line.text)
      == model_last_lines(writes[..done + 1]).map(text => copy text.bytes)
  }
}

test "two streams' lines tie up to 50 ms, and no further" {
  expect play([:out("a\n"), :wait(50ms), :err("b\n")]).timeline.last_lines.size == 2
  expect play([:out("a\n"), :wait(50ms + 1us), :err("b\n")]).timeline.last_lines.size == 1
}

const noisy = "noise waiting*"

test "a pause runs on through noise, its line ending and the blank lines after it" {
  events: List<Event> = [
    :out("a\n"),
    :wait(1s),
    :err("waiting"),
    :wait(1s),
    :err("\r"),
    :wait(1s),
    :err("\n \n"),
    :wait(1s),
  ]

  expect pauses_of(events, noisy) == [("", 0s), ("a", 4s)]
}

test "a blank line isn't noise on the other stream, or after a real line" {
  expect play([:err("waiting\n"), :wait(1s), :out("\n")], given: noisy).timeline.silence == 0s
  expect play([:err("waiting\na\n"), :wait(1s), :err("\n")], given: noisy).timeline.silence == 0s
  expect play([:wait(1s), :out("\n")], given: "noise *").timeline.silence == 0s
}

test "all of an endless line of noise is noise" {
  events: List<Event> = [:out("waiting{".".repeat(600)}"), :wait(1s), :out("."), :wait(1s)]
  expect pauses_of(events, noisy) == [("", 2s)]
}

test "an unfinished line counts until it proves to be noise, and then it never came" {
  events: List<Event> = [
    :out("a\n"),
    :wait(1s),
    :err("\u{1b}[1m"),
    :wait(1s),
    :err("wait"),
    :wait(1s),
  ]
  expect pauses_of(events, noisy) == [("", 0s), ("a", 1s), ("wait", 1s)]
  expect pauses_of(events + [:err("ing"), :wait(1s)], noisy) == [("", 0s), ("a", 4s)]
  expect pauses_of(events + [:out("b\n"), :wait(5s), :err("ing\n"), :wait(1s)], noisy)
    == [("", 0s), ("a", 3s), ("b", 6s)]
}

test "noise that grows into a real line counts from then" {
  expect pauses_of([:wait(1s), :out("db"), :wait(2s), :out(" is up\n"), :wait(4s)], "noise db")
    == [("", 3s), ("db is up", 4s)]
}

// Under these rules a line can turn from real to noise and back again, any number of times.
const fickle = "noise ab\nnoise b*a"

fn model_is_noise(line: Str) -> Bool {
  line == "ab" or (line.starts_with("b") and line.ends_with("a"))
}

// One write's part of one line. `text` is the whole of that line so far.
data Part { at: Duration, stream: Stream, line_number: Int, text: Text }

fn model_parts(writes: [Write]) -> List<Part> {
  var parts = List<Part>(), written: [Text; 2] = ["", ""], at = 0s
  for write in writes {
    at += write.gap.length
    edit all = written[Int(write.stream)]
    first = all.count("\n")
    for piece in write.pieces[..write.count] { all.add(piece.text.replace("\r", "\n")) }
    for line_number, text in all.lines() {
      if line_number >= first {
        parts.push(Part { at, stream: write.stream, line_number, text })
      }
    }
  }

  parts
}

// The parts that are left once the noise has been struck out, with hindsight.
fn model_real_parts(parts: [Part]) -> List<Part> {
  var real = List<Part>()
  for index, part in parts {
    latest = parts[..=index].last_where(each => each.stream == part.stream and each.text != "")
    if latest is some(line) and model_is_noise(line.text) {
      real.retain(each => each.stream != part.stream or each.line_number != part.line_number)
    } else {
      real.push(part)
    }
  }

  real
}

fn model_in_force(real: [Part]) -> List<Text> {
  latest = real.last_where(part => part.text != "") else return [""]
  if real.last_where(part => part.text != "" and part.stream != latest.stream) is some(rival)
      and latest.at - rival.at <= 50ms {
    return [rival.text, latest.text]
  }

  [latest.text]
}

fn model_lesson(real: [Part], now: Duration) -> Map<Text, Pause> {
  var longest = Map<Text, Pause>()
  for done in 0..=real.size {
    pause = (real.get(done)?.at else now) - (real[..done].last()?.at else 0s)
    for text in model_in_force(real[..done]) {
      template = templates.template_of(text)
      longest[template] = max(pause, longest.get(template) else 0s)
    }
  }

  longest
}

test "the silence, the last lines and the lesson are those of the run without its noise" (
  seed: Int,
) {
  var rng = random.new(seed), watch = play([], given: fickle), writes = List<Write>(), now = 0s
  for _ in 0..30 {
    write = draw_write(edit rng)
    writes.push(write)
    now += write.gap.length
    watch.sit_through(write.gap.length)
    watch.hear(write.stream, write.text())

    real = model_real_parts(model_parts(writes))
    expect watch.timeline.silence == now - (real.last()?.at else 0s)
    expect watch.timeline.last_lines.map(line => line.text.utf8_lossy()) == model_in_force(real)
    expect watch.finish().longest == model_lesson(real, now)
  }
}

// With this ceiling, each allowance is just the longest remembered pause.
test "a run that repeats a remembered one is never overdue, however its noise is cut up" (
  seed: Int,
) {
  var rng = random.new(seed)
  for _ in 0..20 {
    var writes = List<Write>(), known = History.new()
    for _ in 0..12 { writes.push(draw_write(edit rng)) }
    for _ in 0..2 {
      var watch = play([], known, fickle, ceiling: 1us)
      for write in writes {
        watch.sit_through(write.gap.length)
        expect not watch.should_stop()
        text = write.text()
        for chunk in text.bytes.chunks(1 + rng.below(3)) {
          watch.hear(write.stream, chunk)
          expect not watch.should_stop()
        }
      }

      known.learn(watch.finish())
    }
  }
}

test "noise is stopped however it's cut up, on either stream or both" (seed: Int) {
  given = each(noisy, "noise *db", "noise waiting for db\nallow 1h *")
  noise = "\u{1b}[1mwaiting for db\r\n\n".repeat(200)
  var rng = random.new(seed), watch = play([], given: given), sent = [0, 0]
  stream_count = 1 + rng.below(2)
  for look in 1..=70 {
    watch.sit_through(10s)
    for side in 0..stream_count {
      // Each read ends within the first 10 of a line's 21 bytes, before it can be known for noise.
      end = 21 * (sent[side] / 21 + 1 + rng.below(2)) + 1 + rng.below(10)
      if look % 2 == side or rng.below(2) == 0 {
        watch.hear(Stream.all[side], noise.bytes[sent[side]..end])
        sent[side] = end
      }
    }

    if look <= 60 { expect not watch.should_stop() }
    if look >= 62 {
      expect watch.should_stop() and watch.judged().silence == 10s * look
    }
  }
}

test "an unfinished line keeps its allowance, unless it's late and could be more of the noise" {
  late: List<Event> = [:out("a\nwaiting\n"), :wait(9m), :out("wait"), :wait(2m)]
  expect not play(late, given: noisy).should_stop()
  expect play(late + [:out("ing\nwait")], given: noisy).should_stop()
  expect not play(late + [:out("ing\nlink")], given: noisy).should_stop()
  expect not play(late + [:out("ing\nUp")], given: "allow 1h Up*\nnoise *ing").should_stop()

  // This one came a moment late, but before any noise.
  events: List<Event> = [:wait(10m + 1ms), :out("Up"), :wait(30m), :err("waiting\n"), :wait(30m)]
  expect not play(events, given: "noise *ing\nallow 1h Up*").should_stop()
}

// Under these, a line of "up" or "on" is in doubt until it ends.
fn doubtful(start: Int, up: Int, on: Int) -> Text {
  "noise *!\nallow {start}s start\nallow {up}s up*\nallow {on}s on*"
}

test "with a line in doubt on each stream, a stop waits for every way that they can turn out" {
  (start, up, on) = (each(5, 20), each(5, 30), each(5, 40))
  events: List<Event> = [:out("start\n"), :wait(1s), :out("up"), :wait(1s), :err("on")]
  var watch = play(events, given: doubtful(start, up, on))
  watch.sit_through(1s * max(start - 2, max(up - 1, on)))
  expect not watch.should_stop()
  watch.sit_through(1us)
  expect watch.should_stop()
    and watch.judged().last_lines.map(line => line.text.utf8_lossy()) == ["on"]
}

test "a line that's too late to put off a stop doesn't take away the other stream's time" {
  (start, up) = each((5, 20), (20, 5))
  events: List<Event> = [:out("start\nup"), :err("!\n"), :wait(10s), :err("on")]
  var watch = play(events, given: doubtful(start, up, 1))
  watch.sit_through(10s)
  expect not watch.should_stop()
  watch.sit_through(1us)
  expect watch.should_stop()

  // Once it's too late either way, its own allowance doesn't matter.
  late: List<Event> = [:out("start\nup"), :err("!\n"), :wait(21s), :err("on")]
  expect play(late, given: doubtful(start, up, 1000)).should_stop()
}

test "a stop waits 50 ms for the rest of a line that has just been taken back" {
  events: List<Event> = [:out("start\nup"), :wait(10s), :out("!"), :wait(49ms)]
  given = doubtful(5, 20, 1)
  expect not play(events, given: given).should_stop()
  expect play(events + [:wait(1ms)], given: given).should_stop()
  expect play(events + [:out("\nup")], given: given).should_stop()
  expect not play(events + [:out("?"), :wait(20s)], given: given).should_stop()
}

test "noise that comes a byte at a time is stopped, however the two streams take turns" (
  seed: Int,
) {
  noise = "waiting\n"
  var rng = random.new(seed), watch = play([:out("start\n")], given: "{noisy}\nallow 1s start")
  var sent = [0, 0]
  for look in 1..=1200 {
    watch.sit_through(1ms)
    for side in 0..2 {
      if look % 2 == side or rng.below(2) == 0 {
        watch.hear(Stream.all[side], [noise[sent[side] % noise.size]])
        sent[side] += 1
      }
    }

    if look <= 1000 { expect not watch.should_stop() }
    if look >= 1020 { expect watch.should_stop() }
  }
}

test "a line whose first 512 bytes aren't noise is no longer in doubt" {
  size = each(511, 512)
  events: List<Event> = [:out("start\n{"up".pad_end(size, '.')}"), :wait(2s)]
  expect play(events, given: doubtful(20, 1, 1)).should_stop() == (size == 512)
}

test "what's excused doesn't count toward a stop, in that silence alone" {
  text = each("waiting\n", "waiting\na\n", "wait")
  excused = each(999us, 1ms)
  var watch = play([:out(text), :wait(10m)], given: noisy)
  watch.pass_time(Lap { length: 1ms, excused })
  expect watch.should_stop() == (excused < 1ms)

  watch.hear(:output, "b\nwaiting\n")
  watch.sit_through(10m + 1ms)
  expect watch.should_stop()
}

test "a flood of noise sets two streams' lines apart, unless lull was waiting for its reader" {
  (busy, writing, count) = each((250ms, 0s, 2), (251ms, 0s, 1), (300ms, 300ms, 2))
  var watch = play([:out("a\nwaiting\n")], given: noisy)
  watch.pass_time(Lap { length: busy, excused: writing })
  watch.hear(:error, "b\n")
  expect watch.timeline.last_lines.size == count
}
