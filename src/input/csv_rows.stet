// Finds a CSV file's separator and columns, and goes through its rows.
import csv
import ./problems { BadLine, Problem }

// The columns that one kind of file needs. It may have others, which are ignored.
pub data Layout { headings: List<Text>, if_missing: Problem, allows_line_breaks: Bool }

// Where a layout's headings are, in a row of `count` cells.
data Columns { positions: List<Size>, count: Size }

pub data Row { cells: [Text], positions: [Size], separator: csv.Separator }

// The cell below the heading that has this position in the layout.
pub fn Row.cell(self, heading: Size) -> Str { @cells[@positions[heading]].trim() }

pub fn each_row(file: [u8], layout: Layout, add: fn(Row) fails Problem) {
  if file is [0xff, 0xfe, ..] | [0xfe, 0xff, ..] { fail BadLine { line: 1, problem: :utf16 } }

  // The cells that are used have to be ASCII, so the encoding of the others doesn't matter.
  text = file.utf8_lossy()
  separator = find_separator(text, layout)
  var reader = csv.reader(text, separator)
  if not next_row(edit reader, layout) { fail BadLine { line: 1, problem: layout.if_missing } }
  columns = find_columns(reader, layout)

  while next_row(edit reader, layout) {
    line = reader.line
    if reader.row.size != columns.count { fail csv.ParseError { line, kind: :wrong_cell_count } }
    row = Row { cells: reader.row, positions: columns.positions, separator }
    add(row) catch problem { fail BadLine { line, problem } }
  }
}

const line_breaks = ascii_set("\r\n")

fn next_row(edit reader: csv.Reader, layout: Layout) -> Bool {
  if not reader.next() { return false }
  if not layout.allows_line_breaks
      and reader.row.any(cell => cell.find_in(line_breaks) is not none) {
    fail BadLine { line: reader.line, problem: :line_break }
  }

  true
}

// Around these, a tab is only padding.
const marks: List<csv.Separator> = [',', ';', '|']

// The separator is the one that gives the headings, since a guess can be misled by another column's
// commas. If none does, the choice only decides which complaint the user sees.
fn find_separator(text: Str, layout: Layout) -> csv.Separator {
  fits = marks.map(mark => fit(text, mark, layout))
  if (fits.find(:exact) else fits.find(:repeats_heading)) is some(at) { return marks[at] }
  if fit(text, '\t', layout) is :exact | :repeats_heading { return '\t' }
  if fits.find(:lacks_heading) is some(at) { marks[at] } else { csv.guess_separator(text) }
}

// How well the first row gives a layout's headings, when it's split at some separator.
type Fit = exact | repeats_heading | lacks_heading | invalid_csv

fn fit(text: Str, separator: csv.Separator, layout: Layout) -> Fit {
  var reader = csv.reader(text, separator)
  _ = reader.next() catch _ { return :invalid_csv }
  headings = as_headings(reader.row)
  counts = layout.headings.map(needed => headings.count(heading => heading == needed))
  if counts.has(0) { return :lacks_heading }
  if counts.all(count => count == 1) { :exact } else { :repeats_heading }
}

fn as_headings(cells: [Text]) -> List<Text> { cells.map(cell => cell.trim().lower_ascii()) }

// csv.named_reader would refuse a repeated heading even among the columns that are ignored.
fn find_columns(reader: csv.Reader, layout: Layout) -> Columns {
  line = reader.line
  headings = as_headings(reader.row)
  var positions = List<Size>()
  for heading in layout.headings {
    column = headings.find(heading) else fail BadLine { line, problem: layout.if_missing }
    if headings[column + 1..].has(heading) { fail csv.ParseError { line, kind: :duplicate_column } }
    positions.push(column)
  }

  Columns { positions, count: headings.size }
}
