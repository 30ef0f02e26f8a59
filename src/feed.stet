// A GTFS feed as the files that it came in. This module knows CSV, and nothing about timetables.
import csv

pub data Feed { files: Map<Text, List<u8>> }

// Something wrong with a feed. `line` is none if it's about the whole file.
pub data FeedError { file: Text, line: Int?, message: Text }

pub FeedError is Shown {
  fn text(self) -> Text {
    if @line is some(line) { "{@file} line {line}: {@message}" } else { "{@file}: {@message}" }
  }
}

// One row of a file, while that file is being read.
pub type Row { file: Str, reader: read csv.Reader }

// GTFS treats a missing column as it does an empty cell.
pub fn Row.cell(self, column: Str) -> Str { @reader.get(column) else "" }

pub fn Row.required(self, column: Str) -> Str {
  value = @cell(column)
  if value.is_empty() { fail @error("{column} is missing") }
  value
}

// For a column that has to be there, though its cells may be empty.
pub fn Row.require_column(self, column: Str) {
  if @reader.get(column) is none { fail @error("{column} is missing") }
}

// Returns none for an empty cell.
pub fn Row.number(self, column: Str, low: Int, high: Int) -> Int? {
  digits = @cell(column).trim()
  if digits.is_empty() { return none }
  if digits.to_int() is some(number) and low <= number <= high { return number }
  fail @invalid(column, "a number from {low} to {high}")
}

pub fn Row.required_number(self, column: Str, low: Int, high: Int) -> Int {
  @number(column, low, high) else fail @error("{column} is missing")
}

// A row's cells by their columns' names, to be changed and added as a new row.
pub type Record = Map<Text, Text>

pub fn Row.record(self) -> Record {
  var record = Record()
  for index, name in @reader.names { record[name] = @reader.row[index] }
  record
}

pub fn Row.error(self, message: Str) -> FeedError {
  FeedError { file: @file, line: @reader.line, message }
}

pub fn Row.invalid(self, column: Str, expected: Str) -> FeedError {
  @error("{column} \"{@cell(column)}\" isn't {expected}")
}

// Calls `visit` for each row below the header. A file that the feed doesn't have has no rows.
pub fn Feed.each_row<E>(self, file: Str, visit: fn(Row) fails E | FeedError) fails E | FeedError {
  var reader = open_table(file, @text_of(file))
  while next_row(file, edit reader) { visit(Row { file, reader }) }
}

pub fn Feed.columns(self, file: Str) -> List<Text> { open_table(file, @text_of(file)).names }

pub fn Feed.has_column(self, file: Str, column: Str) -> Bool {
  @columns(file).any(name => name == column)
}

// Whether a file has the columns of `other`'s, and begins with its rows, apart from one column.
pub fn Feed.starts_with_rows_of(self, other: Feed, file: Str, except: Str) -> Bool {
  var ours = open_table(file, @text_of(file)), theirs = open_table(file, other.text_of(file))
  if ours.names != theirs.names { return false }
  while next_row(file, edit theirs) {
    if not next_row(file, edit ours) { return false }
    for index, name in ours.names {
      if name != except and ours.row[index] != theirs.row[index] { return false }
    }
  }

  true
}

// Adds rows at the end of a file, or creates it. What was there stays the same, byte for byte.
pub fn Feed.append(edit self, file: Str, records: [Record]) {
  first = records.first() else return
  text = @text_of(file)
  line_ending: csv.LineEnding = if text.cut('\n').0.ends_with("\r") { :crlf } else { :lf }
  var columns = @columns(file), added = ""
  if columns.is_empty() {
    columns = first.keys()
    csv.add_exact_row(edit added, columns, ',', line_ending)
  } else if not text.ends_with("\n") {
    added.add(line_ending.text())
  }

  for record in records {
    for column, value in record {
      if not value.is_empty() and not columns.has(column) {
        fail FeedError { file, line: none, message: "it has no column {column}" }
      }
    }

    csv.add_exact_row(edit added, columns.map(name => record.get(name) else ""), ',', line_ending)
  }

  @files.get_or_insert(file, []).extend(added)
}

// Sets `column` in each row whose `key_column` is a key of `values`. No other byte changes.
pub fn Feed.set_cells(edit self, file: Str, key_column: Str, column: Str, values: Map<Text, Text>) {
  var changes = List<csv.Change>()
  @each_row(file, row => {
    value = values.get(row.cell(key_column)) else return
    position =
      row.reader.names.find_where(name => name == column) else fail row.error("{column} is missing")
    changes.push(:set(row.reader.row_number, position, value))
  })

  changed = csv.with_changes(@text_of(file), csv.Writer.for_programs(','), changes) catch e {
    panic("these rows have just been read: {e}")
  }

  @files[file] = changed.into_bytes()
}

fn Feed.text_of(self, file: Str) -> Str {
  contents = @files.get(file) else return ""
  contents.utf8() else fail FeedError { file, line: none, message: "it isn't UTF-8" }
}

fn open_table(file: Str, text: Str) -> csv.Reader {
  var reader = csv.named_reader(text, ',') catch e { fail csv_error(file, e) }
  reader.rename_columns(name => name.trim()) catch e { fail csv_error(file, e) }
  reader
}

fn next_row(file: Str, edit reader: csv.Reader) -> Bool {
  reader.next() catch e { fail csv_error(file, e) }
}

fn csv_error(file: Str, error: csv.ParseError) -> FeedError {
  FeedError { file, line: error.line, message: "{error.kind.message()}" }
}
