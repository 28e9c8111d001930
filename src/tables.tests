// Reads the tables in a report, for tests. A row has one space between its cells.

// The rows of every table, without their titles and headings.
pub fn all_rows(report: Str) -> List<Text> { blocks(report).flat_map(block => rows_in(block)) }

// The rows of the last table with this title.
pub fn table_rows(report: Str, title: Str) -> List<Text> {
  found = blocks(report).filter(block => block.starts_with("{title}\n"))
  rows_in(found.last() else panic("there's no such table"))
}

pub fn cells_of(row: Str) -> List<Text> { row.words().map(word => Text(word)) }

fn blocks(report: Str) -> List<Text> { report.split_text("\n\n").map(block => Text(block)) }

fn rows_in(block: Str) -> List<Text> {
  lines = block.lines()
  lines[min(2, lines.size)..].map(line => cells_of(line).join(" "))
}
