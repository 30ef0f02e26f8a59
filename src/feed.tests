import ./fixtures { feed_of }

fn names_in(stops: Str) -> List<Text> {
  var names = List<Text>()
  feed_of([("stops.txt", stops)]).each_row("stops.txt", row => names.push(row.required("name")))
  names
}

fn problem_in(stops: Str) -> Text {
  _ = names_in(stops) catch e { return "{e}" }
  "none"
}

test "cells are found by their column's name" {
  expect names_in("\u{feff}id, name\r\n1,\"Park, North\"\r\n\r\n2,Quay") == ["Park, North", "Quay"]
}

test "an empty file or a missing one has no rows" {
  expect names_in("").is_empty()
  expect feed_of([]).columns("stops.txt").is_empty()
}

test "a problem names its file and line" {
  expect problem_in("id,name\n1,Park\n2,\n") == "stops.txt line 3: name is missing"
  expect problem_in("id\n1\n") == "stops.txt line 2: name is missing"
  expect problem_in("id,name\n1,\"Park\n") == "stops.txt line 2: a quote isn't closed"
}

test "a file that isn't UTF-8 is refused" {
  var feed = feed_of([])
  feed.files["stops.txt"] = [0xff]
  expect feed.columns("stops.txt") fails FeedError { message: "it isn't UTF-8", .. }
}

test "a number has to be in its range" {
  feed_of([("a.txt", "good,high,word,blank\n 3,4,x,\n")]).each_row("a.txt", row => {
    expect row.number("good", 0, 3) == 3
    expect row.number("blank", 0, 3) is none
    expect row.required_number("blank", 0, 3) fails FeedError { message: "blank is missing", .. }
    expect row.number(each("high", "word"), 0, 3) fails FeedError { line: 2, .. }
  })
}

fn after_append(text: Str) -> Text {
  var feed = feed_of([("a.txt", text)])
  feed.append("a.txt", [Map.of_pairs([("id", "7"), ("name", "Park, North")])])
  feed.text_of("a.txt")
}

test "a new row follows the file's columns and line endings" {
  expect after_append("name,note,id\n") == "name,note,id\n\"Park, North\",,7\n"
  expect after_append("id,name\r\n1,\"a\"") == "id,name\r\n1,\"a\"\r\n7,\"Park, North\"\r\n"
  expect after_append("") == "id,name\n7,\"Park, North\"\n"
}

test "a new row's cell is never dropped" {
  expect after_append("id\n") fails FeedError { message: "it has no column name", .. }
}

test "setting a cell leaves every other byte alone" {
  var feed = feed_of([("a.txt", "\u{feff}id,name,note\r\n\"1\",a,\"x\ny\"\r\n\r\n2,b,\"z\"")])
  feed.set_cells("a.txt", "id", "name", Map.of_pairs([("2", "c")]))
  expect feed.text_of("a.txt") == "\u{feff}id,name,note\r\n\"1\",a,\"x\ny\"\r\n\r\n2,c,\"z\""
}
