// What the teacher is shown: every attempt, or with `--by-pupil` every entry. Either way it's a
// list of items, and each item gets a row in the table and a card in the report.
import ./entries { Entry }
import ./remarking { Attempt, Change, Results, Skipped }

// An entry is shown by the attempt that counts, but with the entry's own marks, and the lines of
// its other attempts.
pub data Item { attempt: read Attempt, change: Change, other_lines: List<Int> = [] }

pub type View {
  pub readonly is_by_pupil: Bool,
  pub readonly items: List<Item>,
  pub readonly skipped: [Skipped],
}

pub fn View.of_attempts(results: Results) -> View {
  // Each attempt has its own item, in the order that they were saved, and no skipped line is lost.
  claim result.items.size == results.attempts.size and result.skipped == results.skipped
  claim every at, attempt in results.attempts {
    result.items[at] == Item { attempt, change: attempt.outcome.change() }
  }

  items = results.attempts.map(attempt => Item { attempt, change: attempt.outcome.change() })
  View { is_by_pupil: false, items, skipped: results.skipped }
}

pub fn View.of_entries(listed: [Entry], skipped: [Skipped]) -> View {
  // Each entry has its own item, which shows the attempt that counts, and no skipped line is lost.
  claim result.items.size == listed.size and result.skipped == skipped
  claim every at, entry in listed {
    result.items[at].attempt == entry.counted() and result.items[at].change == entry.change()
  }

  View { is_by_pupil: true, items: listed.map(entry => Item.of_entry(entry)), skipped }
}

fn Item.of_entry(entry: Entry) -> Item {
  counted = entry.counted()
  other_lines = entry.attempts.map(attempt => attempt.line).filter(line => line != counted.line)
  Item { attempt: counted, change: entry.change(), other_lines }
}

pub fn Item.tries(self) -> Int { 1 + @other_lines.size }

// The name of a total, and of a section of the report.
pub fn View.title(self, change: Change) -> Str {
  if @is_by_pupil { change.entry_title } else { change.title }
}
