// The rows that the server saves. A form shows the message that follows each `where`.
import time
import ../share/week { Weekday }
import ./region_time { RegionTime }

pub type UserName = Text
  where not it.is_blank() and it.char_count() <= 100, "Enter a name of up to 100 characters."

pub type Title = Text
  where not it.is_blank() and it.char_count() <= 60, "Enter a name of up to 60 characters."

pub type Line = Text where it.char_count() <= 120, "Keep this to 120 characters."

pub type Message = Text where it.char_count() <= 600, "Keep this to 600 characters."

pub data Branch { name: Title, address: Line }

// Makes someone a manager of a branch.
pub data Appointment { made_at: Moment }

// The gym is shut from `closes_on` until the day before `reopens_on`. `rank_by` is the last day
// to sign up, and for rankings it's only advice.
pub data Schedule {
  closes_on: time.Date,
  reopens_on: time.Date,
  rank_by: time.Date,
  message: Message,
}

pub fn Schedule.dates(self) -> List<time.Date> { [@closes_on, @reopens_on, @rank_by] }

pub fn Schedule.is_over(self, today: time.Date) -> Bool { @reopens_on <= today }

pub fn Schedule.is_before_deadline(self, today: time.Date) -> Bool { today <= @rank_by }

pub fn Schedule.overlaps(self, other: Schedule) -> Bool {
  claim every day: time.Date {
    if @closes_on <= day < @reopens_on and other.closes_on <= day < other.reopens_on { result }
  }

  @closes_on < other.reopens_on and other.closes_on < @reopens_on
}

// Whether a weekly class is held on this day, while the gym is closed.
pub spec fn Schedule.is_session(self, weekday: Weekday, day: time.Date) -> Bool {
  day.weekday() == Int(weekday) + 1 and @closes_on <= day < @reopens_on
}

pub fn Schedule.last_session(self, weekday: Weekday) -> time.Date? {
  claim if result is some(last) { @is_session(weekday, last) }
  claim every day: time.Date {
    if @is_session(weekday, day) { result is some(last) and day <= last }
  }

  last = try @reopens_on.plus_days((Int(weekday) + 1 - @reopens_on.weekday()).floor_mod(7) - 7)
  if @closes_on <= last { last } else { none }
}

// A class stops meeting when its last session begins.
pub fn Schedule.meets(self, slot: Slot, clock: RegionTime) -> Bool {
  @last_session(slot.weekday) is some(last) and not clock.has_reached(last, slot.starts)
}

pub data Closure { branch_id: Text, schedule: Schedule }

pub type Minutes = Int where 5 <= it <= 480, "Enter from 5 to 480 minutes."
pub type SparePlaces = Int where 1 <= it <= 500, "Enter a number from 1 to 500."

// What a class is and when it meets. Members rank it by this, so it never changes.
pub data Slot { name: Title, weekday: Weekday, starts: time.TimeOfDay, minutes: Minutes }

// The part of a class that its manager can edit.
pub data Offer { places: SparePlaces, instructor: Line, note: Line }

pub data Class { branch_id: Text, slot: Slot, offer: Offer }

// Someone on a closure's list. `joined` is when their membership began, once the regional manager
// has recorded it. Of two members who joined on the same day, whoever was listed first goes first.
pub data Regular { joined: time.Date?, listed_at: Moment }

// The ids of the classes that a member would attend, with their favorite first.
pub data Ranking { choices: List<Text> }

// A closure's latest matching. Until it's withdrawn, `class_ids` has every member on the list with
// their class as it now stands, or none if they're unplaced.
pub data Publication { at: Moment, class_ids: Map<Text, Text?>, is_withdrawn: Bool = false }

pub fn Publication.taken(self, class_id: Text) -> Int {
  @class_ids.values().count(given => given == class_id)
}

pub fn Publication.class_of(self, member_id: Str) -> Text? { try @class_ids.get(member_id) }
