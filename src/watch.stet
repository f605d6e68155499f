// Follows one run: splits its output into lines, and says whether it has been silent for too long.
// It's told of output and of passing time, and uses no ports.
//
// An unfinished line counts at once, but it's *in doubt* while it may yet prove to be noise. By
// then the other stream may have moved on, so it can't simply be undone. Instead the watch also
// follows the run as it would be without that line, and switches to that timeline if it has to.
// A silence has to be overdue in each of them.
//
// A line that comes to match a noise rule is *taken back* at once, even if it hasn't ended. But it
// may only match because of where it was cut, so it gets a *reprieve*: a stop waits a moment for
// the rest of it.
import ./history { History, Lesson, Pause, Policy }
import ./stopwatch { Lap }
import ./templates
import ./timeline { Stream, Timeline }

// Only the start of a long line is looked at. All of it is still passed on.
const max_line_bytes = 512

// A carriage return ends a line too, since a progress bar redraws itself with one.
const line_ends = ascii_set("\r\n")

// The rest of a line that was only cut in two on its way comes within this.
const full_reprieve = 50ms

// What the watch keeps for one of the two streams.
type Side {
  // The start of its line that hasn't ended yet.
  unfinished: List<u8> = [],
  // Whether its latest line is noise, leaving aside blank ones.
  is_after_noise: Bool = false,
  // The run as it would be without its unfinished line. This is some just while that's in doubt.
  without_line: Timeline? = none,
  // The time since its latest doubt began, leaving aside what's excused. It runs on after that
  // doubt has ended, since a reprieve can bring the doubt back.
  doubt_age: Pause = 0s,
  // How much is left of its line's reprieve.
  reprieve: Pause = 0s,
}

fn Side.pass_time(edit self, lap: Lap) {
  @doubt_age += lap.length - lap.excused
  @reprieve = max(@reprieve - lap.length, 0s)
}

// Puts its line in doubt. `undisturbed` is the run so far, which that line hasn't touched.
fn Side.doubt(edit self, take undisturbed: Timeline) {
  // A line that goes on during its reprieve is the one that was in doubt before, and keeps its age.
  // As a new line it could seem to have begun too late, and lose its allowance to a mere cut.
  if @reprieve == 0s { @doubt_age = 0s }
  @without_line = undisturbed
  @reprieve = 0s
}

// Notes that its line is real, whatever follows.
fn Side.confirm(edit self) {
  @without_line = none
  @reprieve = 0s
}

// Notes that its line is noise so far. Returns the run without that line, if it was in doubt.
fn Side.take_back(edit self, reprieve: Pause) -> Timeline? {
  @is_after_noise = true
  @reprieve = reprieve
  @without_line.take()
}

pub type Watch {
  pub readonly history: History,
  pub readonly policy: Policy,
  // The run as it stands, with any lines in doubt.
  pub readonly timeline: Timeline = Timeline.new(),
  // One for each stream, by its number.
  sides: [Side; 2] = [Side {}, Side {}],
  // The run as it would be without either line, while both streams have one in doubt.
  without_both: Timeline? = none,
  // The latest noise on either stream that wasn't blank.
  pub readonly last_noise: Text = "",
}
  // A whole run is judged by the history and the choices that it began with.
  claim every method { identical(@history, old @history) and @policy == old @policy }

  claim (@without_both is not none) == every side in @sides { side.without_line is not none }

  // Taking a line back never shortens the silence.
  claim every side in @sides {
    if side.without_line is some(other) {
      @timeline.silence <= other.silence <= (@without_both?.silence else other.silence)
    }
  }

  claim every side in @sides { side.reprieve <= 50ms }

  // With no noise rules, nothing is ever in doubt, taken for noise or excused.
  claim @policy.rules.has_noise()
    or (@timeline.noisy_since is none and @timeline.excused == 0s and every side in @sides {
      side.without_line is none and not side.is_after_noise and side.reprieve == 0s
    })

  // No pause is ever dropped.
  claim every pub method { @keeps_pauses_of(old self) }

// The run as it would be without each stream's line in doubt, and without both, if there are such
// lines.
spec fn Watch.alternatives(self) -> [Timeline?; 3] {
  [@sides[0].without_line, @sides[1].without_line, @without_both]
}

// Whether a pause this long has followed the template, whatever becomes of the lines in doubt.
pub spec fn Watch.has_seen(self, template: Str, pause: Duration) -> Bool {
  @timeline.has_seen(template, pause) and every slot in @alternatives() {
    if slot is some(other) { other.has_seen(template, pause) }
  }
}

pub spec fn Watch.keeps_pauses_of(self, earlier: Watch) -> Bool {
  every template: Text, pause: Duration {
    if earlier.has_seen(template, pause) { @has_seen(template, pause) }
  }
}

// The longest that the present silence could prove to be.
pub spec fn Watch.longest_silence(self) -> Duration {
  (@without_both else @sides[0].without_line else @sides[1].without_line else @timeline).silence
}

// The run as it would be without the stream's line in doubt, if it has one.
spec fn Watch.undisturbed_by(self, stream: Stream) -> Timeline {
  @sides[Int(stream)].without_line else @timeline
}

pub fn Watch.new(take known: History, policy: Policy) -> Watch {
  claim identical(result.history, known) and result.policy == policy
  claim result.longest_silence() == 0s

  Watch { history: known, policy }
}

pub fn Watch.pass_time(edit self, lap: Lap) {
  proved require @policy.rules.has_noise() or lap.excused == 0s

  claim @timeline.silence == old @timeline.silence + lap.length
  claim @longest_silence() == (old self).longest_silence() + lap.length
  claim @timeline.last_lines == old @timeline.last_lines

  // What's excused brings a stop no nearer, whatever becomes of the lines in doubt.
  claim @timeline.excused == old @timeline.excused + lap.excused
  claim every index, slot in @alternatives() {
    slot?.excused == (old self).alternatives()[index].map(other => other.excused + lap.excused)
  }

  change_all(edit @timeline, edit @sides, edit @without_both, (edit each) => each.pass_time(lap))
  for edit side in @sides { side.pass_time(lap) }
}

// Notes that neither stream had anything to read for this long. `pass_time` is told of it as well.
pub fn Watch.note_idle(edit self, time: Duration) {
  claim @timeline.silence == old @timeline.silence
  claim @longest_silence() == (old self).longest_silence()
  claim @timeline.last_lines == old @timeline.last_lines

  change_all(edit @timeline, edit @sides, edit @without_both, (edit each) => each.note_idle(time))
}

// Changes a watch's own timeline, and each one that's without a line in doubt.
fn change_all(
  edit current: Timeline,
  edit sides: [Side; 2],
  edit without_both: Timeline?,
  change: fn(edit Timeline),
) {
  change(edit current)
  for edit side in sides {
    if edit side.without_line is some(other) { change(edit other) }
  }

  if edit without_both is some(other) { change(edit other) }
}

// A line counts from its first bytes, as "Linking..." has to.
pub fn Watch.hear(edit self, stream: Stream, chunk: [u8]) {
  // With no noise rules, any output ends a silence.
  claim if not chunk.is_empty() and not @policy.rules.has_noise() {
    @timeline.has_ended_silence_of(old @timeline)
  }

  claim @longest_silence() <= (old self).longest_silence()

  var rest = chunk
  while not rest.is_empty() {
    invariant @keeps_pauses_of(old self) and @longest_silence() <= (old self).longest_silence()
    invariant @policy.rules.has_noise()
      or @timeline.has_ended_silence_of(old @timeline)
      or (rest.size == chunk.size and identical(@timeline, old @timeline))

    end = rest.find_in(line_ends) else rest.size
    edit line = @sides[Int(stream)].unfinished
    line.extend(rest[..end].first_items(max_line_bytes - line.size))

    // With no rules, `follow_line` would come to the same, but more slowly.
    if @policy.rules.list.is_empty() {
      @timeline.hear(stream, line, templates.template_of(line))
    } else {
      @follow_line(stream, end < rest.size)
    }

    if end == rest.size { return }
    @sides[Int(stream)].unfinished.clear()
    rest = rest[end + 1..]
  }
}

// Whether the stream's current line matches a noise rule so far, or is blank and follows noise.
spec fn Watch.is_in_noise(self, stream: Stream) -> Bool {
  match @policy.rules.read(@sides[Int(stream)].unfinished) {
    :noise(_) => true
    :real(template) => template.is_empty() and @sides[Int(stream)].is_after_noise
  }
}

// Counts the stream's current line as what it matches so far.
fn Watch.follow_line(edit self, stream: Stream, has_ended: Bool) {
  spec is_noise = (old self).is_in_noise(stream)

  // Noise never shortens a silence, and leaves the run as it would be without that line.
  claim if is_noise {
    @timeline.silence >= old @timeline.silence
      and @timeline.agrees_with((old self).undisturbed_by(stream))
  }

  // Anything else ends the silence, and for good once its line has ended.
  claim is_noise or @timeline.has_ended_silence_of(old @timeline)
  claim if has_ended and not is_noise { @longest_silence() == 0s }

  claim @keeps_pauses_of(old self) and @longest_silence() <= (old self).longest_silence()

  // A line in doubt leaves no trace on the timeline that's without it.
  claim if @sides[Int(stream)].without_line is some(other) {
    other.agrees_with((old self).undisturbed_by(stream))
  }

  side = @sides[Int(stream)]
  match @policy.rules.read(side.unfinished) {
    :noise(shown) => {
      @last_noise = shown
      @hear_noise(stream, has_ended)
    }
    :real(template) if template.is_empty() and side.is_after_noise => @hear_noise(stream, has_ended)
    :real(template) => {
      can_grow = not has_ended and side.unfinished.size < max_line_bytes
      is_in_doubt = can_grow and @policy.rules.may_become_noise(side.unfinished)
      @hear_real(stream, template, is_in_doubt)
    }
  }
}

fn Watch.hear_noise(edit self, stream: Stream, has_ended: Bool) {
  proved require @policy.rules.has_noise()

  reprieve = @reprieve_after_noise(stream, has_ended)
  if @sides[Int(stream)].take_back(reprieve) is some(undisturbed) {
    @timeline = undisturbed
    @sides[Int(stream.other())].without_line = @without_both.take()
  }

  change_all(edit @timeline, edit @sides, edit @without_both, (edit each) => each.note_noise())
}

// How long a stop is to wait for the rest of the stream's line, which is noise so far.
fn Watch.reprieve_after_noise(self, stream: Stream, has_ended: Bool) -> Pause {
  if has_ended { return 0s }

  // Only a line that's taken back now can make a stop due. More of the same noise earns no more.
  side = @sides[Int(stream)]
  if side.without_line is none { return side.reprieve }
  if not @is_overdue_in_every_case() { return full_reprieve }

  // A silence that's overdue already gets no new wait, or noise could put a stop off for ever. But
  // the other stream's reprieve may be holding that stop back, and it ends when that line does. So
  // this line shares what's left of it, which gives its own rest a chance and adds no time.
  @sides[Int(stream.other())].reprieve
}

fn Watch.hear_real(edit self, stream: Stream, take template: Text, is_in_doubt: Bool) {
  proved require @policy.rules.has_noise() or not is_in_doubt

  (own, other) = (Int(stream), Int(stream.other()))
  if not is_in_doubt {
    @sides[own].confirm()
    @without_both = none
  } else if @sides[own].without_line is none {
    @sides[own].doubt(@timeline)
    @without_both = @sides[other].without_line
  }

  @sides[own].is_after_noise = false
  line = @sides[own].unfinished
  if edit @sides[other].without_line is some(without_other) {
    without_other.hear(stream, line, template)
  }

  @timeline.hear(stream, line, template)
}

// Whether the side's line in doubt began too late to put off a stop, going by a timeline that's
// without it. Noise may always be read up to the middle of a line, so such a line can't rescue a
// noisy silence that was overdue before it began.
fn Watch.began_too_late(self, side: Side, undisturbed: Timeline) -> Bool {
  undisturbed.was_overdue_in_noise(side.doubt_age, @history, @policy)
}

// The timeline that a stop's report goes by. It leaves out lines in doubt that began too late.
pub fn Watch.judged(self) -> read Timeline {
  claim result.silence <= @longest_silence()

  // It's the run as it stands, unless a line is in doubt and came too late.
  claim if (every side in @sides { side.without_line is none }) { result.agrees_with(@timeline) }
  claim result.agrees_with(@timeline) or not result.is_in_time(@history, @policy)

  for side in @sides {
    if side.without_line is some(other) and @began_too_late(side, other) { return other }
  }

  if @without_both is some(neither) and @sides.all(side => @began_too_late(side, neither)) {
    return neither
  }

  @timeline
}

// Whether the silence is overdue, and no line has a reprieve to wait for.
pub fn Watch.should_stop(self) -> Bool {
  spec silence = @judged().counted_silence()
  spec last_lines = @judged().last_lines

  claim if result {
    silence > 0s
      and every line in last_lines { silence > @history.allowance(line.template, @policy) }
  }

  // Apart from a reprieve, lines in doubt never hide a silence that's overdue whatever becomes of
  // them.
  claim result
    or (any side in @sides { side.reprieve != 0s })
    or @timeline.is_in_time(@history, @policy)
    or any slot in @alternatives() { slot is some(other) and other.is_in_time(@history, @policy) }

  // It's overdue however the lines in doubt turn out, unless noise had made it so without them.
  claim if result {
    every slot in @alternatives() {
      if slot is some(other) and other.is_in_time(@history, @policy) {
        @without_both is some(neither)
          and neither.noisy_since is not none
          and not neither.is_in_time(@history, @policy)
      }
    }
  }

  // A silence is never overdue if a good run had one as long after this learned kind of line.
  claim every line in last_lines {
    if result and @history.templates.get(line.template) is some(record) {
      record.pauses.size < @policy.min_runs or every pause in record.pauses { pause < silence }
    }
  }

  // Nor is one that's within its rule's time, or with no such rule, within the default, the slack
  // and any ceiling.
  spec least_learned = min(@policy.slack, @policy.ceiling else @policy.slack)
  claim every line in last_lines {
    if result {
      silence > (@policy.rules.time_for(line.template) else min(@policy.default, least_learned))
    }
  }

  @sides.all(side => side.reprieve == 0s) and @is_overdue_in_every_case()
}

// Whether the silence is overdue however the lines in doubt turn out: if all are real, if either
// stream's is noise, and if both are.
fn Watch.is_overdue_in_every_case(self) -> Bool {
  @judged().is_overdue(@history, @policy)
    and @is_overdue_without(:output)
    and @is_overdue_without(:error)
    and (@without_both?.is_overdue(@history, @policy) else true)
}

// Whether the silence is overdue if this stream's line proves to be noise. The other stream's line
// then still counts, unless it began too late.
fn Watch.is_overdue_without(self, stream: Stream) -> Bool {
  undisturbed = @sides[Int(stream)].without_line else return true
  undisturbed.is_overdue(@history, @policy)
    or (@without_both is some(neither) and @began_too_late(@sides[Int(stream.other())], neither))
}

pub fn Watch.finish(take self) -> Lesson {
  // The lesson has every pause that the run went through, and makes none up.
  claim every template: Text, pause: Duration {
    if (old self).has_seen(template, pause) { result.covers(template, pause) }
  }

  claim (old @timeline).accounts_for(result)

  @timeline.finish()
}
