// What the planner asks for, as it's written in the plan's file. README.md describes each field.
import json { Json }
import time { Date }
import ./service_time { minute }
import ./timetable { StopId, Timetable }

pub data Plan is Json { date: Date, delays: List<Delay> = [] }

pub data Delay is Json { trip: Text, at: Text?, minutes: Minutes }
  where minutes > 0, "a delay has to be at least a minute"

// Any more would take a time past the end of ServiceTime.
pub type Minutes = Int where 0 <= it < 1000 * service_time.hour / minute

// The plan can't be read, or asks for something that its feed doesn't allow.
pub data PlanError { message: Text }

pub PlanError is Shown {
  fn text(self) -> Text { @message }
}

// An unknown field is refused, since a misspelled "delays" would otherwise do nothing.
pub fn read_plan(source: [u8]) -> Plan {
  json.decode_strict<Plan>(source) catch e { fail PlanError { message: "{e}" } }
}

pub fn find_stop(timetable: Timetable, id: Str) -> StopId {
  timetable.stop_ids.get(id) else fail PlanError { message: "stop \"{id}\" isn't in the feed" }
}
