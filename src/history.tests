const policy = Policy { default: 10m, min_runs: 3, slack: 5s }

fn History.learn_run(edit self, pauses: [(Str, Pause)]) {
  var lesson = Lesson.new()
  for (template, pause) in pauses { lesson.note(template, pause) }
  @learn(lesson)
}

test "a template gets the default until it has been in enough runs" {
  var history = History.new()
  for pause in [1s, 4s, 2s] {
    expect history.allowance("check", policy) == 10m
    history.learn_run([("check", pause)])
  }

  expect history.allowance("check", policy) == 13s
  expect history.allowance("link", policy) == 10m
}

test "many lines in one run count as one run, with their longest pause" {
  var history = History.new()
  history.learn_run([("cc", 1s), ("cc", 90s), ("cc", 0s), ("cc", 2s)])
  expect history.pauses_after("cc") == [90s]
  expect history.allowance("cc", policy) == 10m
}

test "a learned allowance may be above the default" {
  var history = History.new()
  for _ in 0..3 { history.learn_run([("link", 1h)]) }
  expect history.allowance("link", policy) == 2h + 5s
}

test "a ceiling lowers a learned allowance, but not below a remembered pause" {
  (ceiling, expected) =
    each((1h, 20m + 5s), (20m + 5s, 20m + 5s), (12m, 12m), (10m, 10m), (5m, 10m), (1ms, 10m))

  var history = History.new()
  for pause in [1m, 10m, 2m] { history.learn_run([("link", pause)]) }
  expect history.allowance("link", Policy { ..policy, ceiling }) == expected
}

test "a pause is remembered for 50 runs that have its template" {
  var history = History.new()
  history.learn_run([("check", 1m), ("link", 9m)])
  for _ in 0..49 { history.learn_run([("check", 1s)]) }
  expect history.allowance("check", policy) == 125s

  history.learn_run([("check", 1s)])
  expect history.allowance("check", policy) == 7s
  expect history.pauses_after("link") == [9m]
}

// A run with more templates than there's room for, between a quick step and a slow one.
fn overfull_lesson(run: Int) -> Lesson {
  var lesson = Lesson.new()
  lesson.note("check", 1ms)
  for name in 0..2 * many_templates { lesson.note("name {run} {name}", 999ms) }
  lesson.note("check", 2ms)
  lesson.note("link", 1s)
  lesson
}

test "endless new templates don't fill memory, or crowd out the steps that matter" {
  var history = History.new()
  history.learn_run([("rare and slow", 9m), ("rare and quick", 0s)])
  for run in 0..3 { history.learn(overfull_lesson(run)) }
  expect history.templates.size == many_templates + 2
  expect history.pauses_after("check") == [2ms, 2ms, 2ms]
  expect history.pauses_after("link") == [1s, 1s, 1s]
  expect history.pauses_after("rare and slow") == [9m]
  expect history.pauses_after("rare and quick").is_empty()

  for _ in 0..46 { history.learn_run([]) }
  expect history.pauses_after("rare and slow") == [9m]
  history.learn_run([])
  history.learn(overfull_lesson(3))
  expect history.pauses_after("rare and slow").is_empty()
}

type Kind = check | compile | link

test "matches a simple model" (runs: List<List<(Kind, u16)>>, kind: Kind, ceiling_ms: u16) {
  var history = History.new(), runs_with_kind = 0, longest = 0
  for run in runs.first_items(50) {
    history.learn_run(run.map(((line, ms)) => (line.name[..], Pause(Duration.from_ms(ms)))))
    if run.any(((line, _)) => line == kind) { runs_with_kind += 1 }
    for (line, ms) in run {
      if line == kind { longest = max(longest, Int(ms)) }
    }
  }

  expected_ms = if runs_with_kind < 3 { 600_000 } else { 2 * longest + 5000 }
  expect history.allowance(kind.name, policy).ms() == expected_ms

  lowered_ms = if runs_with_kind < 3 or expected_ms <= ceiling_ms {
    expected_ms
  } else if ceiling_ms < longest {
    longest
  } else {
    Int(ceiling_ms)
  }

  capped = Policy { ..policy, ceiling: Duration.from_ms(ceiling_ms) }
  expect history.allowance(kind.name, capped).ms() == lowered_ms
}

test "an allowance that's the ceiling anyway hasn't been lowered" {
  var history = History.new()
  for _ in 0..3 { history.learn_run([("check", 1s)]) }
  expect history.source_of_allowance("check", Policy { ..policy, ceiling: 7s }) == :learned
  expect history.source_of_allowance("check", Policy { ..policy, ceiling: 7s - 1us }) == :ceiling
}

table Padded | template: Str | unpadded: Str {
  tight      | "[*] cc"      | "[*] cc"
  left       | "[ *] cc"     | "[*] cc"
  both       | "[ * ] cc"    | "[*] cc"
  other      | "cc *"        | "cc *"
  step       | "\n[ *] cc"   | "\n[ *] cc"
}

test "templates that become one have the longest pause of any, and the runs of the one with most" (
  records: List<(Padded, Record)>,
) {
  var saved = HistoryV1 {}
  for (kind, record) in records { saved.templates[kind.template] = record }
  known = saved.upgraded()
  for kind in Padded.all {
    sources = Padded.all
      .filter(each => each.unpadded == kind.unpadded)
      .filter_map(each => saved.templates.get(each.template)?.pauses)
    pauses = known.pauses_after(kind.unpadded)
    expect pauses.max() == sources.flat_map(each => each).max()
    expect pauses.size == (sources.map(each => each.size).max() else 0)
  }
}
