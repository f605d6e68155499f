const policy = Policy { default: 10m, min_runs: 1, slack: 5s }

type Event = out(Text) | err(Text) | wait(Pause)

fn play(events: [Event], known: History = History.new()) -> Watch {
  var watch = Watch.new(known, policy)
  for event in events {
    match event {
      :out(text) => watch.hear(:output, text)
      :err(text) => watch.hear(:error, text)
      :wait(time) => watch.pass_time(time)
    }
  }

  watch
}

fn pauses_of(events: [Event]) -> List<(Text, Pause)> {
  play(events).finish().longest.map((template, pause) => (copy template, pause))
}

fn taught_by(events: [Event]) -> History {
  var known = History.new()
  known.learn(play(events).finish())
  known
}

test "each pause belongs to the line before it, or to the start" {
  expect pauses_of([:wait(1s), :out("a\nb 1\n"), :wait(2s), :out("b 2\nc\n"), :wait(3s)])
    == [("", 1s), ("a", 0s), ("b *", 2s), ("c", 3s)]
}

test "the allowance follows the last line" {
  known = taught_by([:out("check 1\n"), :wait(1s), :out("link\n"), :wait(9m)])
  expect play([], known).allowance() == 5s
  expect play([:out("link\ncheck 2\n")], known).allowance() == 7s
  expect play([:out("check 2\nlink\n")], known).allowance() == 18m + 5s
  expect play([:out("check 2\nnew\n")], known).allowance() == 10m
}

test "a silence is overdue only once it's past its allowance" {
  expect not play([:out("a\n"), :wait(10m)]).is_overdue()
  expect play([:out("a\n"), :wait(10m), :wait(1ms)]).is_overdue()
  expect not play([:out("a\n"), :wait(6m), :out(" "), :wait(6m)]).is_overdue()
}

test "a line that hasn't ended has a template too" {
  expect pauses_of([:out("link..."), :wait(9m), :out(" done\n"), :wait(1s)])
    == [("", 0s), ("link.", 9m), ("link. done", 1s)]
  expect pauses_of([:out("10%\r"), :wait(2s), :out("20%\rok\r\n"), :wait(1s)])
    == [("", 0s), ("*%", 2s), ("ok", 1s)]
}

test "a blank line leaves the line before it in force" {
  expect pauses_of([:out("link\n\n"), :wait(1s), :err(" \n"), :wait(9m)])
    == [("", 0s), ("link", 9m)]
}

test "the two streams' lines aren't mixed up" {
  expect pauses_of([:out("li"), :wait(1s), :err("warning\n"), :wait(2s), :out("nk\n"), :wait(3s)])
    == [("", 0s), ("li", 1s), ("warning", 2s), ("link", 3s)]
}

test "lines that come together on both streams may be read in either order" {
  known = taught_by([:err("warning\n"), :wait(1s), :out("link\n"), :wait(9m)])
  expect play([:out("link\n"), :wait(1ms), :err("warning\n")], known).allowance() == 18m + 5s
  expect play([:out("link\n"), :wait(1s), :err("warning\n")], known).allowance() == 7s
  expect pauses_of([:out("link\n"), :err("warning\n"), :wait(9m)])
    == [("", 0s), ("link", 9m), ("warning", 9m)]
}

test "only the start of an endless line is kept" {
  watch = play([:out("x".repeat(400)), :out("x".repeat(100_000)), :out("y")])
  expect watch.last_lines.map(line => line.text.size) == [512]
}

test "the last line doesn't depend on where the output was split" (a: List<u8>, b: List<u8>) {
  var whole = play([]), split = play([])
  whole.hear(:output, concat([a, "\nlink ", b]))
  split.hear(:output, concat([a, "\nli"]))
  split.hear(:output, concat(["nk ", b]))
  expect whole.last_lines == split.last_lines
}

test "a run that repeats a remembered one is never overdue" (steps: List<(Bool, Text, u32)>) {
  var events = List<Event>()
  for (is_error, text, ms) in steps {
    events.push(:wait(Duration.from_ms(ms)))
    events.push(if is_error { :err(text) } else { :out(text) })
  }

  known = taught_by(events)
  for done in 0..=events.size { expect not play(events[..done], known).is_overdue() }
}
