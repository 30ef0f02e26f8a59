// Feeds and helpers that several modules' tests share.
import ./feed { Feed }

pub fn feed_of(files: [(Str, Str)]) -> Feed {
  var feed = Feed { files: Map() }
  for (name, text) in files { feed.files[name] = copy text.bytes }
  feed
}

pub const example_files = embed "../example/feed/"

// The feed in example/, with these files added or put in place of its own.
pub fn riverton(files: [(Str, Str)] = []) -> Feed {
  var feed = Feed { files: Map() }
  for (name, contents) in example_files { feed.files[name] = copy contents }
  for name, contents in feed_of(files).files { feed.files[name] = contents }
  feed
}
