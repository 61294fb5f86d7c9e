// Finds a CSV file's separator and columns, and goes through its rows.
import csv
import ./problems { BadLine, Problem }

// The columns that are read. A column's heading is its name here.
pub type Column = name | id | frequency | max_probes

// The columns that one kind of file needs. It may have others, which are ignored.
pub data Layout { columns: List<Column>, if_missing: Problem, allows_line_breaks: Bool }

// Where each Column is in a row, if the layout has it.
type Positions = [Size?; 4]

pub type Row { cells: [Text], positions: Positions, separator: csv.Separator }

pub fn Row.cell(self, column: Column) -> Str {
  position = @positions[Int(column)] else panic("only the layout's columns are read")
  @cells[position].trim()
}

// A spreadsheet that separates cells with semicolons often writes a thousand as 1.000.
pub fn Row.could_be_thousands(self, column: Column) -> Bool {
  if @separator != ';' { return false }
  (before, some(after)) = @cell(column).cut('.') else return false
  1 <= before.size <= 3
    and after.size == 3
    and not before.starts_with("0")
    and before.bytes.all(byte => byte.is_digit())
    and after.bytes.all(byte => byte.is_digit())
}

pub fn each_row(file: [u8], layout: Layout, add: fn(Row) fails Problem) {
  if file is [0xff, 0xfe, ..] | [0xfe, 0xff, ..] { fail BadLine { line: 1, problem: :utf16 } }

  // The cells that are used have to be ASCII, so the encoding of the others doesn't matter.
  text = file.utf8_lossy()
  separator = find_separator(text, layout)
  var reader = csv.reader(text, separator)
  if not next_row(edit reader, layout) { fail BadLine { line: 1, problem: layout.if_missing } }
  positions = find_columns(reader, layout)
  cell_count = reader.row.size

  while next_row(edit reader, layout) {
    line = reader.line
    if reader.row.size != cell_count { fail csv.ParseError { line, kind: :wrong_cell_count } }
    row = Row { cells: reader.row, positions, separator }
    add(row) catch problem { fail BadLine { line, problem } }
  }
}

const line_breaks = ascii_set("\r\n")

fn next_row(edit reader: csv.Reader, layout: Layout) -> Bool {
  if not reader.next() { return false }
  if not layout.allows_line_breaks
      and reader.row.any(cell => cell.find_in(line_breaks) is not none) {
    fail BadLine { line: reader.line, problem: :line_break }
  }

  true
}

// Around these, a tab is only padding.
const marks: List<csv.Separator> = [',', ';', '|']

// The separator is the one that gives the headings, since a guess can be misled by another column's
// commas.
fn find_separator(text: Str, layout: Layout) -> csv.Separator {
  fits = marks.map(mark => fit(text, mark, layout))

  // A mark that repeats a heading gets the file refused, but it still goes before tabs. They may be
  // only padding, and splitting at them could hide the repeat, so padding would change the answer.
  if (fits.find(:exact) else fits.find(:repeats_heading)) is some(at) { return marks[at] }
  if fit(text, '\t', layout) is :exact | :repeats_heading { return '\t' }

  // None gives the headings, so the choice only decides which complaint the user sees.
  if fits.find(:lacks_heading) is some(at) { marks[at] } else { csv.guess_separator(text) }
}

// How well the first row gives a layout's headings, when it's split at some separator.
type Fit = exact | repeats_heading | lacks_heading | invalid_csv

fn fit(text: Str, separator: csv.Separator, layout: Layout) -> Fit {
  var reader = csv.reader(text, separator)
  _ = reader.next() catch _ { return :invalid_csv }
  headings = layout.columns.map(column => find_heading(reader.row, column))
  if headings.has(:missing) { return :lacks_heading }
  if headings.has(:repeated) { :repeats_heading } else { :exact }
}

// csv.named_reader would refuse a repeated heading even among the columns that are ignored.
fn find_columns(reader: csv.Reader, layout: Layout) -> Positions {
  var positions: Positions = [none; 4]
  for column in layout.columns {
    match find_heading(reader.row, column) {
      :at(position) => positions[Int(column)] = position
      :missing => fail BadLine { line: reader.line, problem: layout.if_missing }
      :repeated => fail csv.ParseError { line: reader.line, kind: :duplicate_column }
    }
  }

  positions
}

type Heading = at(position: Size) | missing | repeated

fn find_heading(cells: [Text], column: Column) -> Heading {
  first = cells.find_where(cell => is_heading(cell, column)) else return :missing
  if cells[first + 1..].any(cell => is_heading(cell, column)) { :repeated } else { :at(first) }
}

fn is_heading(cell: Str, column: Column) -> Bool { cell.trim().equals_no_case_ascii(column.name) }
