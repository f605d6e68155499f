const policy = Policy { default: 10m, min_runs: 3, slack: 5s }

fn History.learn_run(edit self, pauses: [(Str, Pause)]) {
  var lesson = Lesson.new()
  for (template, pause) in pauses { lesson.note(template, pause) }
  @learn(lesson)
}

test "a template gets the default until it has been in enough runs" {
  var history = History.new()
  for pause in [1s, 4s, 2s] {
    expect history.allowance("check", policy) == 10m
    history.learn_run([("check", pause)])
  }

  expect history.allowance("check", policy) == 13s
  expect history.allowance("link", policy) == 10m
}

test "many lines in one run count as one run, with their longest pause" {
  var history = History.new()
  history.learn_run([("cc", 1s), ("cc", 90s), ("cc", 0s), ("cc", 2s)])
  expect history.pauses_after("cc") == [90s]
  expect history.allowance("cc", policy) == 10m
}

test "a learned allowance may be above the default" {
  var history = History.new()
  for _ in 0..3 { history.learn_run([("link", 1h)]) }
  expect history.allowance("link", policy) == 2h + 5s
}

test "a pause is remembered for 50 runs that have its template" {
  var history = History.new()
  history.learn_run([("check", 1m), ("link", 9m)])
  for _ in 0..49 { history.learn_run([("check", 1s)]) }
  expect history.allowance("check", policy) == 125s

  history.learn_run([("check", 1s)])
  expect history.allowance("check", policy) == 7s
  expect history.pauses_after("link") == [9m]
}

type Kind = check | compile | link

test "matches a simple model" (runs: List<List<(Kind, u16)>>, kind: Kind) {
  var history = History.new(), runs_with_kind = 0, longest = 0
  for run in runs.first_items(50) {
    history.learn_run(run.map(((line, ms)) => (line.name[..], Pause(Duration.from_ms(ms)))))
    if run.any(((line, _)) => line == kind) { runs_with_kind += 1 }
    for (line, ms) in run {
      if line == kind { longest = max(longest, Int(ms)) }
    }
  }

  expected_ms = if runs_with_kind < 3 { 600_000 } else { 2 * longest + 5000 }
  expect history.allowance(kind.name, policy).ms() == expected_ms
}
