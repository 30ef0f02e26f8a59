// What a row of transfers.txt says of a change, apart from where it is and whose it is.
import ./feed { Row }

// In the order of transfer_type's values.
pub type Kind = recommended | timed | minimum_time | impossible | stay_seated | leave_seat

pub fn read_kind(row: Row) -> Kind {
  Kind.all[row.number("transfer_type", 0, Kind.all.size - 1) else 0]
}

// A link says that one vehicle runs both of the row's trips.
pub fn Kind.is_link(self) -> Bool { self is :stay_seated | :leave_seat }

// A row's transfer_type and min_transfer_time.
pub data Terms { kind: Kind, seconds: Size? }

// A timed row's 0 says only that the next vehicle waits, and not how long the change takes.
pub fn read_terms(row: Row) -> Terms {
  kind = read_kind(row)
  seconds = row.number("min_transfer_time", 0, Size.largest()).map(number => Size(number))
  Terms { kind, seconds: if kind is :timed and seconds == 0 { none } else { seconds } }
}

// What a rule says about the time that a change takes.
pub type Need =
  | next_waits    // It's a timed transfer.
  | same_vehicle  // Fans stay in their seats.
  | unstated      // The change can be made, but the rule doesn't say how quickly.
  | stated(Size)  // The rule's min_transfer_time.
  | impossible

// Returns none for terms that say nothing about whether a change can be made.
pub fn Terms.need(self) -> Need? {
  given = @seconds.map(seconds => Need.stated(seconds))
  match @kind {
    :recommended | :minimum_time => given else :unstated
    :timed => given else :next_waits
    :stay_seated => given else :same_vehicle
    :impossible => :impossible
    :leave_seat => none
  }
}
