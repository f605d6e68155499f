// Reads the histories that were saved in version 1 of the format.
part of history

// A history whose templates still have the padding around their masks.
data HistoryV1 { templates: Map<Text, Record> = Map(), run_count: Size = 0 }
pub HistoryV1 is Bytes

// Takes the padding out of each template, and merges the records of those that become one.
fn HistoryV1.upgraded(self) -> History {
  // No line loses its longest pause, or any of its runs.
  claim every template, record in @templates {
    result.templates.get(upgraded_template(template)) is some(merged) and merged.covers(record)
  }

  var known = History { run_count: @run_count }
  for template, record in @templates {
    edit merged = known.templates.get_or_insert(upgraded_template(template), record)
    merged.merge(record)
  }

  known
}

// A step's template is its rule's pattern, where spaces matter.
fn upgraded_template(template: Str) -> Text {
  if rules.pattern_of(template) is none { without_padding(template) } else { template }
}

// Whether it has at least as many runs as `other`, and counting back from the latest, no shorter a
// pause for each. So none of `other`'s pauses is forgotten any sooner.
spec fn Record.covers(self, other: Record) -> Bool {
  extra = @pauses.size - other.pauses.size
  extra >= 0
    and @last_run >= other.last_run
    and every at in 0..other.pauses.size { other.pauses[at] <= @pauses[extra + at] }
}

fn Record.merge(edit self, take other: Record) {
  claim @covers(old self) and @covers(old other)
  claim @pauses.size == max(old @pauses.size, old other.pauses.size)

  @last_run = max(@last_run, other.last_run)
  if other.pauses.size > @pauses.size { swap(edit @pauses, edit other.pauses) }
  extra = @pauses.size - other.pauses.size
  for at, pause in other.pauses { @pauses[extra + at] = max(@pauses[extra + at], pause) }
}
