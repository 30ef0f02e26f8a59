// Feeds and helpers that several modules' tests share.
import ./feed { Feed }
import ./plan { Plan, read_plan }

pub fn feed_of(files: [(Str, Str)]) -> Feed {
  var feed = Feed { files: Map() }
  for (name, text) in files { feed.files[name] = copy text.bytes }
  feed
}

pub const example_files = embed "../example/feed/"

// The feed in example/, with these files added or put in place of its own.
pub fn riverton(files: [(Str, Str)] = []) -> Feed {
  var feed = Feed { files: Map() }
  for (name, contents) in example_files { feed.files[name] = copy contents }
  for name, contents in feed_of(files).files { feed.files[name] = contents }
  feed
}

// A plan for Tuesday 16 March 2027, with these fields as well.
pub fn plan_with(fields: Str, walks: Str = `"STADIUM":10`) -> Plan {
  night = `"date":"2027-03-16","whistles":{"normal":"21:50","extra":"22:30"},"transfer_minutes":3`
  read_plan("\{{night},\"stadium_walk_minutes\":\{{walks}},{fields}}")
}
