// matchnight FEED PLAN [--out FOLDER]
//
// This is the only module that touches files.
import cli
import file_trees
import io
import system
import ./amendments { amendments_for }
import ./feed { Feed, FeedError }
import ./patch { patched_files }
import ./plan { PlanError, read_plan }
import ./reach { Reach }
import ./report { Report }
import ./safeguard { CheckedFeed, check_patch }
import ./timetable { read_timetable }

// Adds late trips to a GTFS feed for one match night, and lists the stops that fans can reach
// after each final whistle.
data Options {
  feed: cli.File,  // the folder of an unzipped GTFS feed
  plan: cli.File,  // a JSON file that describes the night
  out: cli.File?,  // write the new feed to this folder, which mustn't exist yet
}

Options is cli.Cli { feed as "FEED", plan as "PLAN", out as "-o --out FOLDER" }

data OutputError { message: Text }

// A feed has no subfolders, so any that are there, such as .git, are left behind.
fn load_feed(folder: Path) -> Feed {
  var feed = Feed { files: Map() }
  for entry in io.list(folder) {
    if entry.stat.kind is not :folder { feed.files[entry.name] = io.read("{folder}/{entry.name}") }
  }

  feed
}

// The folder appears whole or not at all.
fn save_feed(folder: Path, checked: CheckedFeed) {
  options = system.TreeOptions { max_total_bytes: Size.largest(), mode: 0o666 }
  file_trees.save_tree_with(folder, options, tree => {
    for name, contents in checked.feed.files { tree.add_file(name, fill: add => add(contents)) }
  }) catch e {
    fail OutputError { message: "couldn't write the new feed: \"{folder}\": {e}" }
  }
}

fn run(options: Options) {
  claim never uses files except [files.read, save_feed]
  claim if options.out is none { save_feed never called }

  plan = read_plan(io.read(options.plan.path()))
  feed = load_feed(options.feed.path())
  if options.out is some(out) and io.is_within(out.path(), options.feed.path()) {
    fail OutputError { message: "--out has to be outside the original feed" }
  }

  timetable = read_timetable(feed)
  amendments = amendments_for(plan, timetable)
  unpatched = Reach(feed, timetable, plan)
  checked = check_patch(feed, timetable, patched_files(feed, timetable, amendments), plan)
  reach = Reach(checked.feed, checked.timetable, plan, amendments.timings(timetable))
  report = Report { plan, amendments, timetable: checked.timetable, reach, unpatched }.render()

  // A day without service may be a holiday, but is more likely to be a slip.
  if not timetable.trips.any((_, trip) => timetable.runs_on(trip, plan.date)) {
    Log.line("matchnight: warning: the original feed has no service on {plan.date}")
  }

  if options.out is some(out) { save_feed(out.path(), checked) }
  io.with_stdout(add => add(report)) catch e {
    fail OutputError { message: "the report is incomplete: {e}" }
  }
}

fn report_error(exit_code: u8, message: Str) -> u8 {
  io.report(exit_code, "matchnight: {system.unquoted_line(message)}")
}

fn main() -> u8 {
  options = cli.read<Options>("matchnight") catch e { return cli.report(e) }
  run(options) catch failure {
    return match failure {
      FeedError(e) => report_error(1, "in the feed, {e}")
      PlanError(e) => report_error(1, "in the plan, {e}")
      io.Error(e) => report_error(2, "{e}")
      OutputError(e) => report_error(3, e.message)
    }
  }

  0
}
