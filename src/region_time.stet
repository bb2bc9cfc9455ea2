// The region has one time zone, which decides when a class begins and which day it is.
import time
import tzdata
import zone { LocalTime, Zone }

// A moment, with the zone to read it in. Making one parses the zone, so do that outside a loop.
pub data RegionTime { zone: Zone, now: Moment }

// The name is empty if no zone is set. The server doesn't start with any other that's unknown.
pub fn RegionTime.new(zone_name: Str, now: Moment) -> RegionTime {
  RegionTime { zone: tzdata.load(zone_name) else Zone.new_utc(), now }
}

pub fn RegionTime.today(self) -> time.Date { @zone.to_local(@now).date }

// On the day, this compares moments and not what the clocks show, so that putting them back in the
// autumn can't undo a session's start. If they skip its time, it begins that much later.
pub fn RegionTime.has_reached(self, day: time.Date, starts: time.TimeOfDay) -> Bool {
  spec wall = LocalTime { date: day, time: starts }
  claim if 0 < day.year < 9999 and any then: Moment { @zone.shows(then, wall) } {
    result == (day < @today() or any then: Moment { @zone.shows(then, wall) and then <= @now })
  }

  if day < @today() { return true }
  match @zone.to_moment(LocalTime { date: day, time: starts }) {
    :unique(begins) | :ambiguous(begins, _) | :skipped(_, begins) => begins <= @now
  }
}
