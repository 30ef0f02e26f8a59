// Feeds and helpers that several modules' tests share.
import ./feed { Feed }

pub fn feed_of(files: [(Str, Str)]) -> Feed {
  var feed = Feed { files: Map() }
  for (name, text) in files { feed.files[name] = copy text.bytes }
  feed
}
