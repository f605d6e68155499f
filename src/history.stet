// What a command's successful runs have taught, and the allowances that follow from it.
import bytes { Bytes }
import ./rules { Rules }
import ./templates { without_padding }

part history_v1

// How many runs each template remembers.
pub const remembered_runs = 50

// Output that's full of names which masking doesn't catch has a new template on every line. Past
// this many, only the templates that come before a notable pause are worth their memory.
pub const many_templates = 10_000
const notable_pause = 1s

pub type Pause = Duration where it >= 0s
pub type RunCount = Int where 1 <= it <= remembered_runs

// The user's choices.
pub data Policy {
  // The allowance of a template that has appeared in fewer than `min_runs` successful runs.
  default: Duration,
  min_runs: RunCount,
  // What a learned allowance has on top of twice the longest pause.
  slack: Pause,
  // What a longer learned allowance is lowered to, as far as its remembered pauses let it be.
  ceiling: Duration? = none,
  rules: Rules = Rules {},
}

// What one run has to teach: the longest pause that followed each template. Keeping only the
// longest stops a thousand quick lines from pushing out the one slow line of their kind.
pub type Lesson { pub readonly longest: Map<Text, Pause> = Map() }

// Whether it teaches a pause at least this long after the template. The exception is NOTES.md's,
// for a quick line that first came when there was no room left.
pub spec fn Lesson.covers(self, template: Str, pause: Duration) -> Bool {
  if @longest.get(template) is some(longest) {
    pause <= longest
  } else {
    @longest.size >= 10_000 and pause < 1s
  }
}

pub spec fn Lesson.covers_all_of(self, earlier: Lesson) -> Bool {
  every template: Text, pause: Duration {
    if earlier.covers(template, pause) { @covers(template, pause) }
  }
}

pub fn Lesson.new() -> Lesson { Lesson {} }

pub fn Lesson.note(edit self, template: Str, pause: Pause) {
  claim @covers(template, pause) and @covers_all_of(old self)

  claim if old @longest.has(template)
      or old @longest.size < many_templates
      or pause >= notable_pause {
    @longest.get(template) == max(pause, (old @longest).get(template) else 0s)
  }

  claim every other: Text {
    other == template or @longest.get(other) == (old @longest).get(other)
  }

  // A pause that's skipped is shorter than any that could add its template later.
  if @longest.size >= many_templates and pause < notable_pause and not @longest.has(template) {
    return
  }

  edit longest = @longest.get_or_insert(template, pause)
  longest = max(longest, pause)
}

pub data Record {
  // One pause for each of the latest runs that had the template, oldest first.
  pauses: List<Pause>,
  // The number of the latest of those runs.
  last_run: Size,
}

pub type History { pub readonly templates: Map<Text, Record> = Map(), run_count: Size = 0 }

pub History is Bytes {
  is_saved = true
  version = 2

  fn upgrade(take saved: HistoryV1) -> History { saved.upgraded() }
}

pub fn History.new() -> History {
  claim result.templates.is_empty()

  History {}
}

pub fn History.pauses_after(self, template: Str) -> [Pause] {
  record = @templates.get(template) else return []
  record.pauses
}

// How long the command may be silent after a line of this template.
pub fn History.allowance(self, template: Str, policy: Policy) -> Duration {
  // A template with too little history gets its rule's time, or else the user's default.
  claim if not @templates.has(template) or @templates[template].pauses.size < policy.min_runs {
    result == (policy.rules.time_for(template) else policy.default)
  }

  // No history takes away from the time that the user allowed.
  claim if policy.rules.time_for(template) is some(time) { time <= result }

  // A learned allowance is never below a remembered pause, whatever the ceiling.
  claim if @has_enough(template, policy) {
    every pause in @templates[template].pauses { pause <= result }
  }

  // It's at least twice each pause plus the slack, unless that's past the ceiling.
  claim if @has_enough(template, policy) {
    every pause in @templates[template].pauses {
      pause * 2 + policy.slack <= result or (policy.ceiling is some(ceiling) and ceiling <= result)
    }
  }

  // It's never more than that or its rule's time, so a ceiling never makes it longer.
  claim if @has_enough(template, policy) {
    policy.rules.time_for(template) == result
      or any pause in @templates[template].pauses { result <= pause * 2 + policy.slack }
  }

  // Only a remembered pause or its rule's time keeps it above the ceiling.
  claim if @has_enough(template, policy) and policy.ceiling is some(ceiling) and result > ceiling {
    policy.rules.time_for(template) == result
      or any pause in @templates[template].pauses { result == pause }
  }

  @allowance_under(policy.ceiling, template, policy)
}

// The allowance with this ceiling in place of the policy's own.
fn History.allowance_under(self, ceiling: Duration?, template: Str, policy: Policy) -> Duration {
  pauses = @pauses_after(template)
  allowed = policy.rules.time_for(template)
  if pauses.size < policy.min_runs { return allowed else policy.default }
  longest = pauses.max() else panic("min_runs is at least 1")
  var learned = longest * 2 + policy.slack
  if ceiling is some(limit) { learned = min(learned, max(limit, longest)) }
  if allowed is some(time) { max(time, learned) } else { learned }
}

// Where an allowance comes from. If several give the same time, it's the first of them.
pub type Source = ceiling | rule | learned | default

pub fn History.source_of_allowance(self, template: Str, policy: Policy) -> Source {
  spec limited = @allowance(template, policy)
  spec unlimited = @allowance(template, Policy { ..policy, ceiling: none })

  // It's only put down to the ceiling if it would be longer without one.
  claim (result is :ceiling) == (policy.ceiling == limited and limited < unlimited)

  allowance = @allowance(template, policy)
  if policy.ceiling == allowance and allowance < @allowance_under(none, template, policy) {
    :ceiling
  } else if policy.rules.time_for(template) == allowance {
    :rule
  } else if @pauses_after(template).size >= policy.min_runs {
    :learned
  } else {
    :default
  }
}

// Whether the template has been in enough runs to have a learned allowance.
spec fn History.has_enough(self, template: Str, policy: Policy) -> Bool {
  @templates.get(template) is some(record) and record.pauses.size >= policy.min_runs
}

// Adds what a successful run has taught.
pub fn History.learn(edit self, lesson: Lesson) {
  claim @has_learned(old self, lesson)

  @run_count += 1
  for template, pause in lesson.longest {
    invariant every done, its_pause in lesson.longest {
      _rest.has(done) or @has_added(old self, done, its_pause)
    }

    invariant every other: Text {
      (lesson.longest.has(other) and not _rest.has(other))
        or @templates.get(other) == (old @templates).get(other)
    }

    edit record = @templates.get_or_insert(template, Record { pauses: [], last_run: 0 })
    record.add(pause)
    record.last_run = @run_count
  }

  prove @templates.size == (old self).size_with(lesson)
  if @templates.size > many_templates { @make_room() }
}

// Whether this is `earlier` with the lesson added, and nothing lost.
pub spec fn History.has_learned(self, earlier: History, lesson: Lesson) -> Bool {
  // Each of the run's pauses is remembered, however many templates there are.
  has_new = every template, pause in lesson.longest { @has_added(earlier, template, pause) }

  // Any other template is left as it was, unless there's no room and it's one that can be spared.
  has_old = every other: Text {
    lesson.longest.has(other)
      or @templates.get(other) == earlier.templates.get(other)
      or (not @templates.has(other)
        and earlier.size_with(lesson) > 10_000
        and earlier.templates.get(other) is some(record)
        and not record.matters_at(@run_count))
  }

  has_new and has_old and @run_count == earlier.run_count + 1
}

// Whether the template has the last 49 pauses that it had in `earlier`, and then this run's.
spec fn History.has_added(self, earlier: History, template: Str, pause: Pause) -> Bool {
  @templates.get(template) is some(record)
    and record.last_run == @run_count
    and if earlier.templates.get(template) is some(before) {
      record.pauses == before.pauses.last_items(49) + [pause]
    } else {
      record.pauses == [pause]
    }
}

// How many templates there are between the two.
spec fn History.size_with(self, lesson: Lesson) -> Int {
  @templates.size + lesson.longest.keys().count(template => not @templates.has(template))
}

// NOTES.md's rule for the templates that even a full history keeps.
spec fn Record.matters_at(self, run: Int) -> Bool {
  @last_run >= run or (@last_run > run - 50 and any pause in @pauses { pause >= 1s })
}

// Forgets the templates that are least likely to matter. They go back to the default.
fn History.make_room(edit self) {
  claim every template: Text {
    if (old @templates).get(template) is some(record) and record.matters_at(@run_count) {
      @templates.get(template) == record
    } else {
      not @templates.has(template)
    }
  }

  this_run = @run_count
  @templates.retain((_, record) => {
    is_notable = record.pauses.any(pause => pause >= notable_pause)
    record.last_run > this_run - if is_notable { remembered_runs } else { 1 }
  })
}

fn Record.add(edit self, pause: Pause) {
  // Only the oldest pauses are forgotten, and only when there's no room for the new one.
  claim @pauses == (old @pauses).last_items(remembered_runs - 1) + [pause]

  @pauses = copy @pauses.last_items(remembered_runs - 1)
  @pauses.push(pause)
}
