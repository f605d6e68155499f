// Words what lull knows about pauses.
import unicode
import ./history { History, Pause, Policy }
import ./rules
import ./templates
import ./timeline { Line }
import ./watch { Watch }

// Says why the command was stopped, and shows its last line beside that line's usual pauses.
pub fn stall(watch: Watch) -> Text {
  judged = watch.judged()
  var lines: List<Text> = ["stopped the command after {length(judged.silence)} of silence"]
  for line in judged.last_lines { lines.append(about_line(watch, line)) }
  if judged.noisy_since is not none { lines.push("  last noise:   {watch.last_noise}") }
  lines.join("\n")
}

fn about_line(watch: Watch, line: Line) -> List<Text> {
  pauses = watch.history.pauses_after(line.template)
  allowance = watch.history.allowance(line.template, watch.policy)
  source: Text = match watch.history.source_of_allowance(line.template, watch.policy) {
    :ceiling => "ceiling"
    :rule => "rule"
    :learned => "learned"
    :default =>
      "the default, until it's been in {watch.policy.min_runs.with_noun("good run", "good runs")}"
  }

  shown = if line.stream is none { "(no output yet)" } else { templates.shown(line.text) }

  [
    "  last line:    {shown}",
    "  usual pauses: {usual(pauses)}",
    "  allowance:    {length(allowance)} ({source})",
  ]
}

// Lists each template with its allowance and its usual pauses, in the order they first appeared.
pub fn overview(known: History, policy: Policy) -> Text {
  if known.templates.is_empty() { return "Nothing has been learned about this command.\n" }

  var rows: List<List<Text>> = [["ALLOWANCE", "USUAL PAUSES", "AFTER"]]
  for template, record in known.templates {
    allowance = known.allowance(template, policy)
    mark = match known.source_of_allowance(template, policy) {
      :ceiling => " (ceiling)"
      :rule => " (rule)"
      :learned => ""
      :default => " (default)"
    }

    rows.push(["{length(allowance)}{mark}", usual(record.pauses), label(template)])
  }

  unicode.format_table(rows, [])
}

fn label(template: Str) -> Text {
  if template == timeline.start_template { return "(the start)" }
  if rules.pattern_of(template) is some(pattern) { "rule: {pattern}" } else { template }
}

fn usual(pauses: [Pause]) -> Text {
  sorted = pauses.sorted()
  match sorted {
    [] => "none remembered"
    [only] => "{length(only)}, in 1 good run"
    else => "{length(sorted[0])} to {length(sorted[sorted.size - 1])}, "
      + "typically {length(sorted[sorted.size / 2])}, in {sorted.size} good runs"
  }
}

// Writes a length of time as the options take it, without digits that are too fine to matter.
fn length(time: Duration) -> Text {
  rounded = (time + 50ms).round_down(100ms)
  seconds = rounded.seconds()
  if rounded < 1s {
    "{time.ms()}ms"
  } else if rounded < 1m {
    "{rounded}"
  } else if rounded < 1h {
    "{seconds / 60}m{(seconds % 60).zero_pad(2)}s"
  } else {
    "{seconds / 3600}h{(seconds / 60 % 60).zero_pad(2)}m"
  }
}

expect [0s, 949ms, 998ms, 59_940ms, 59_999ms, 605s, 26h + 90s].map(time => length(time)).join(" ")
  == "0ms 949ms 1s 59.9s 1m00s 10m05s 26h01m"

expect usual([9s, 1s, 2s]) == "1s to 9s, typically 2s, in 3 good runs"
expect usual([2s]) == "2s, in 1 good run"
