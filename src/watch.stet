// Follows one run: which line came last, how long it has been silent since, and whether that's too
// long. It's told of output and of passing time, and uses no ports.
import ./history { History, Lesson, Pause, Policy }

// Only the start of a long line is looked at. All of it is still passed on.
const max_line_bytes = 512

// Lines this close together on different streams may be read in either order.
const tie_window = 50ms

// A carriage return ends a line too, since a progress bar redraws itself with one.
const line_ends = ascii_set("\r\n")

// The template of the silence before any output. No line has it, since blank lines are skipped.
pub const start_template = ""

pub type Stream = output | error

// `stream` is none for the start of the run. `heard_at` is the watch's `idle_time` when it came.
pub data Line { stream: Stream?, text: List<u8>, template: Text, heard_at: Duration }

pub type Watch {
  pub readonly history: History,
  pub readonly policy: Policy,
  // The latest line, after the other stream's latest if the two are tied. The silence belongs to
  // both, so the order in which they happened to be read can't get the command stopped.
  pub readonly last_lines: List<Line>,
  pub readonly silence: Pause = 0s,
  // How long lull has had nothing to read, in all. Only this sets two streams' lines apart. While
  // lull is busy or kept waiting, output piles up on both, and the order of reading says nothing.
  idle_time: Duration = 0s,
  // The start of each stream's line that hasn't ended yet.
  unfinished: [List<u8>; 2] = [[], []],
  lesson: Lesson = Lesson.new(),
}
  // There's always a last line, so a claim about every one of them is about something.
  claim not @last_lines.is_empty()

  // A whole run is judged by the history and the choices that it began with.
  claim every method { identical(@history, old @history) and @policy == old @policy }

  // No pause is ever dropped.
  claim every pub method { @keeps_pauses_of(old self) }

// Whether a pause this long after the template is in the lesson, or is part of the present silence.
pub spec fn Watch.has_seen(self, template: Str, pause: Duration) -> Bool {
  @lesson.covers(template, pause) or (pause <= @silence and @is_after(template))
}

pub spec fn Watch.is_after(self, template: Str) -> Bool {
  any line in @last_lines { line.template == template }
}

pub spec fn Watch.keeps_pauses_of(self, earlier: Watch) -> Bool {
  every template: Text, pause: Duration {
    if earlier.has_seen(template, pause) { @has_seen(template, pause) }
  }
}

// Whether each pause in `lesson` is one that this run has had after that template.
spec fn Watch.accounts_for(self, lesson: Lesson) -> Bool {
  every template, pause in lesson.longest {
    pause == 0s
      or @lesson.longest.get(template) == pause
      or (pause == @silence and @is_after(template))
  }
}

pub fn Watch.new(take known: History, policy: Policy) -> Watch {
  claim identical(result.history, known) and result.policy == policy and result.silence == 0s

  start = Line { stream: none, text: [], template: start_template, heard_at: 0s }
  Watch { history: known, policy, last_lines: [start] }
}

pub fn Watch.pass_time(edit self, time: Pause) {
  claim @silence == old @silence + time and @last_lines == old @last_lines

  @silence += time
}

// Notes that neither stream had anything to read for this long. `pass_time` is told of it as well.
pub fn Watch.note_idle(edit self, time: Duration) {
  claim @silence == old @silence and @last_lines == old @last_lines

  @idle_time += time
}

// A line counts from its first bytes, as "Linking..." has to.
pub fn Watch.hear(edit self, stream: Stream, chunk: [u8]) {
  // Any output ends a silence.
  claim @silence == 0s

  // That silence goes into the lesson, for the lines that came before it and for no others.
  claim every line in old @last_lines { @lesson.covers(line.template, old @silence) }
  claim @lesson.covers_all_of(old @lesson)
  claim (old self).accounts_for(@lesson)

  @end_silence()

  spec ended = @lesson
  var rest = chunk
  while not rest.is_empty() {
    invariant @lesson.covers_all_of(ended)

    end = rest.find_in(line_ends) else rest.size
    edit line = @unfinished[Int(stream)]
    line.extend(rest[..end].first_items(max_line_bytes - line.size))
    @follow_line(stream)
    if end == rest.size { return }
    @unfinished[Int(stream)].clear()
    rest = rest[end + 1..]
  }
}

fn Watch.end_silence(edit self) {
  claim @keeps_pauses_of(old self)

  for line in @last_lines { @lesson.note(line.template, @silence) }
  @silence = 0s
}

// Makes the stream's current line the last one. A blank line says nothing about what the command is
// doing, so the line before it stays in force.
fn Watch.follow_line(edit self, stream: Stream) {
  claim @lesson.covers_all_of(old @lesson)

  text = @unfinished[Int(stream)]
  template = @policy.rules.template_of(text)
  if template.is_empty() { return }

  // If more lines follow at once, this is all the pause that the line gets.
  @lesson.note(template, 0s)

  tied_since = @idle_time - tie_window
  @last_lines.retain(
    line => line.stream is some(other) and other != stream and line.heard_at >= tied_since
  )
  @last_lines.push(Line { stream, text, template, heard_at: @idle_time })
}

pub fn Watch.allowance(self) -> Duration {
  var longest = 0s
  for line in @last_lines {
    longest = max(longest, @history.allowance(line.template, @policy))
  }

  longest
}

pub fn Watch.is_overdue(self) -> Bool {
  claim result
    == (@silence > 0s
      and every line in @last_lines { @silence > @history.allowance(line.template, @policy) })

  // A silence is never overdue if a good run had one as long after this learned kind of line.
  claim every line in @last_lines {
    if result and @history.templates.get(line.template) is some(record) {
      record.pauses.size < @policy.min_runs or every pause in record.pauses { pause < @silence }
    }
  }

  // Nor is one that's within its rule's time, or with no such rule, both the default and the slack.
  claim every line in @last_lines {
    if result {
      @silence > (@policy.rules.time_for(line.template) else min(@policy.default, @policy.slack))
    }
  }

  @silence > @allowance()
}

// Returns what the run has to teach, which includes the pause between its last line and its end.
pub fn Watch.finish(take self) -> Lesson {
  // The lesson has every pause that the run went through, and makes none up.
  claim every template: Text, pause: Duration {
    if (old self).has_seen(template, pause) { result.covers(template, pause) }
  }

  claim (old self).accounts_for(result)

  @end_silence()
  @lesson
}
