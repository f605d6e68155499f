// What a run's output comes to: which lines came last, how long it has been silent since, and the
// pauses so far.
import ./history { History, Lesson, Pause, Policy }
import ./stopwatch { Lap }

// Lines this close together on different streams may be read in either order.
const tie_window = 50ms

// Reading noise for this long clears whatever had piled up on the other stream.
const longest_backlog = 250ms

// The template of the silence before any output. No line has it, since blank lines are skipped.
pub const start_template = ""

pub type Stream = output | error

pub fn Stream.other(self) -> Stream {
  if self is :output { :error } else { :output }
}

// `stream` is none for the start of the run. `heard_at` is the `idle_time` when it came.
pub data Line { stream: Stream?, text: List<u8>, template: Text, heard_at: Duration }

pub type Timeline {
  // The latest line, after the other stream's latest if the two are tied. The silence belongs to
  // both, so the order in which they happened to be read can't get the command stopped.
  pub readonly last_lines: List<Line>,
  pub readonly silence: Pause = 0s,
  // The counted silence when its first noise came, if any has.
  pub readonly noisy_since: Pause? = none,
  // How much of this silence can't lead to a stop, such as a wait for lull's reader to take noise.
  pub readonly excused: Pause = 0s,
  // How long lull has had nothing to read, or only a long stretch of noise. Only this sets two
  // streams' lines apart. While lull is busy or kept waiting, output piles up on both, and the
  // order of reading says nothing.
  idle_time: Duration = 0s,
  lesson: Lesson,
}
  // There's always a last line, so a claim about every one of them is about something.
  claim not @last_lines.is_empty()

  // A line is in the lesson from the moment that it comes.
  claim every line in @last_lines { @lesson.covers(line.template, 0s) }

  // No pause is ever dropped.
  claim every pub method { @keeps_pauses_of(old self) }

// Whether a pause this long after the template is in the lesson, or is part of the present silence.
pub spec fn Timeline.has_seen(self, template: Str, pause: Duration) -> Bool {
  @lesson.covers(template, pause) or (pause <= @silence and @is_after(template))
}

pub spec fn Timeline.is_after(self, template: Str) -> Bool {
  any line in @last_lines { line.template == template }
}

pub spec fn Timeline.keeps_pauses_of(self, earlier: Timeline) -> Bool {
  every template: Text, pause: Duration {
    if earlier.has_seen(template, pause) { @has_seen(template, pause) }
  }
}

// Whether each pause in `lesson` is one that this run has had after that template.
pub spec fn Timeline.accounts_for(self, lesson: Lesson) -> Bool {
  every template, pause in lesson.longest {
    pause == 0s
      or @lesson.longest.get(template) == pause
      or (pause == @silence and @is_after(template))
  }
}

// Whether `earlier`'s silence has ended and gone into the lesson, for the lines that came before it
// and for no others.
pub spec fn Timeline.has_ended_silence_of(self, earlier: Timeline) -> Bool {
  @silence == 0s
    and (every line in earlier.last_lines { @lesson.covers(line.template, earlier.silence) })
    and @lesson.covers_all_of(earlier.lesson)
    and earlier.accounts_for(@lesson)
}

// Whether the two have the same silence and last lines, and have learned the same.
pub spec fn Timeline.agrees_with(self, other: Timeline) -> Bool {
  @silence == other.silence
    and @excused == other.excused
    and @last_lines == other.last_lines
    and identical(@lesson, other.lesson)
}

pub fn Timeline.new() -> Timeline {
  claim result.silence == 0s

  var lesson = Lesson.new()
  lesson.note(start_template, 0s)
  start = Line { stream: none, text: [], template: start_template, heard_at: 0s }
  Timeline { last_lines: [start], lesson }
}

pub fn Timeline.pass_time(edit self, lap: Lap) {
  claim @silence == old @silence + lap.length and @excused == old @excused + lap.excused
  claim @last_lines == old @last_lines

  @silence += lap.length
  @excused += lap.excused
}

pub fn Timeline.note_idle(edit self, time: Duration) {
  claim @silence == old @silence and @last_lines == old @last_lines

  @idle_time += time
}

pub fn Timeline.note_noise(edit self) { @noisy_since = @noisy_since else @counted_silence() }

// Ends the silence, and makes this line the last one. A blank line says nothing about what the
// command is doing, so the line before it stays in force.
pub fn Timeline.hear(edit self, stream: Stream, text: [u8], take template: Text) {
  claim @has_ended_silence_of(old self)

  // A flood of noise leaves lull no idle time, but mustn't keep an old line tied with this one.
  if @noisy_since is not none and @counted_silence() > longest_backlog { @idle_time += @silence }

  if @silence > 0s { @end_silence() }
  @noisy_since = none
  @excused = 0s
  if template.is_empty() { return }

  // If more lines follow at once, this is all the pause that the line gets.
  @lesson.note(template, 0s)

  tied_since = @idle_time - tie_window
  @last_lines.retain(
    line => line.stream is some(other) and other != stream and line.heard_at >= tied_since
  )
  @last_lines.push(Line { stream, text, template, heard_at: @idle_time })
}

fn Timeline.end_silence(edit self) {
  claim @has_ended_silence_of(old self) and @keeps_pauses_of(old self)

  for line in @last_lines { @lesson.note(line.template, @silence) }
  @silence = 0s
}

// The part of the silence that's held against the command.
pub fn Timeline.counted_silence(self) -> Duration { @silence - @excused }

pub fn Timeline.allowance(self, known: History, policy: Policy) -> Duration {
  var longest = 0s
  for line in @last_lines {
    longest = max(longest, known.allowance(line.template, policy))
  }

  longest
}

// Whether no time has counted yet, or one of the last lines still allows the silence.
pub spec fn Timeline.is_in_time(self, known: History, policy: Policy) -> Bool {
  @counted_silence() <= 0s
    or any line in @last_lines { @counted_silence() <= known.allowance(line.template, policy) }
}

pub fn Timeline.is_overdue(self, known: History, policy: Policy) -> Bool {
  claim result == not @is_in_time(known, policy)

  @counted_silence() > @allowance(known, policy)
}

// Whether, this much counted time ago, the silence already had noise in it and was past its
// allowance.
pub fn Timeline.was_overdue_in_noise(self, ago: Pause, known: History, policy: Policy) -> Bool {
  claim if result { @noisy_since is not none and not @is_in_time(known, policy) }

  then = @counted_silence() - ago
  @noisy_since is some(first) and first <= then and then > @allowance(known, policy)
}

// Returns what the run has to teach, which includes the pause between its last line and its end.
pub fn Timeline.finish(take self) -> Lesson {
  // The lesson has every pause that the run went through, and makes none up.
  claim every template: Text, pause: Duration {
    if (old self).has_seen(template, pause) { result.covers(template, pause) }
  }

  claim (old self).accounts_for(result)

  @end_silence()
  @lesson
}
