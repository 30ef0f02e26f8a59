// A GTFS feed as the files that it came in. This module knows CSV, and nothing about timetables.
import csv

pub data Feed { files: Map<Text, List<u8>> }

// Something wrong with a feed. `line` is none if it's about the whole file.
pub data FeedError { file: Text, line: Int?, message: Text }

pub FeedError is Shown {
  fn text(self) -> Text {
    if @line is some(line) { "{@file} line {line}: {@message}" } else { "{@file}: {@message}" }
  }
}

// One row of a file, while that file is being read.
pub type Row { file: Str, reader: read csv.Reader }

// GTFS treats a missing column as it does an empty cell.
pub fn Row.cell(self, column: Str) -> Str { @reader.get(column) else "" }

pub fn Row.required(self, column: Str) -> Str {
  value = @cell(column)
  if value.is_empty() { fail @error("{column} is missing") }
  value
}

// Returns none for an empty cell.
pub fn Row.number(self, column: Str, low: Int, high: Int) -> Int? {
  digits = @cell(column).trim()
  if digits.is_empty() { return none }
  if digits.to_int() is some(number) and low <= number <= high { return number }
  fail @invalid(column, "a number from {low} to {high}")
}

pub fn Row.required_number(self, column: Str, low: Int, high: Int) -> Int {
  @number(column, low, high) else fail @error("{column} is missing")
}

pub fn Row.error(self, message: Str) -> FeedError {
  FeedError { file: @file, line: @reader.line, message }
}

pub fn Row.invalid(self, column: Str, expected: Str) -> FeedError {
  @error("{column} \"{@cell(column)}\" isn't {expected}")
}

// Calls `visit` for each row below the header. A file that the feed doesn't have has no rows.
pub fn Feed.each_row<E>(self, file: Str, visit: fn(Row) fails E | FeedError) fails E | FeedError {
  var reader = open_table(file, @text_of(file))
  while (reader.next() catch e { fail csv_error(file, e) }) { visit(Row { file, reader }) }
}

pub fn Feed.columns(self, file: Str) -> List<Text> { open_table(file, @text_of(file)).names }

fn Feed.text_of(self, file: Str) -> Str {
  contents = @files.get(file) else return ""
  contents.utf8() else fail FeedError { file, line: none, message: "it isn't UTF-8" }
}

fn open_table(file: Str, text: Str) -> csv.Reader {
  var reader = csv.named_reader(text, ',') catch e { fail csv_error(file, e) }
  reader.rename_columns(name => name.trim()) catch e { fail csv_error(file, e) }
  reader
}

fn csv_error(file: Str, error: csv.ParseError) -> FeedError {
  FeedError { file, line: error.line, message: "{error.kind.message()}" }
}
