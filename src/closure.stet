// Works out the hours in which a closure keeps its channel out of the plans. Hours are in UTC.
must not panic

import json { Json }
import sql { Row }
import time { Date, Hour }
import ./choice { Channel }
import ./database { Day }

pub type HourCount = Int where 1 <= it <= 24

// Postgres can't store a NUL.
pub type Reason = Text
  where 1 <= it.char_count() <= 200 and not it.has('\0'),
    "must have 1 to 200 characters, and no NUL"

// On each of its days, the channel closes at `start_hour`, and may stay closed past midnight. With
// no last day, that goes on until the closure is lifted.
pub data Closure {
  channel_khz: Channel,
  first_day: Day,
  last_day: Day?,
  start_hour: Hour,
  hours: HourCount,
  reason: Reason,
}
  where (last_day else first_day).day_number() >= first_day.day_number(),
    "can't have a last_day before its first_day"

pub Closure is Json
pub Closure is Row

// The rule as it's worded, with days as their numbers. The claims below go by this.
pub spec fn is_closed_at(closure: Closure, day: Int, hour: Int) -> Bool {
  any began: Int { is_in_spell(closure, began, day, hour) }
}

// The channel closes on the day `began`, and hasn't reopened by this hour.
spec fn is_in_spell(closure: Closure, began: Int, day: Int, hour: Int) -> Bool {
  closure.first_day.day_number() <= began
    and (if closure.last_day is some(last) { began <= last.day_number() })
    and 0 <= 24 * day + hour - (24 * began + closure.start_hour) < closure.hours
}

pub fn Closure.covers(self, day: Date, hour: Hour) -> Bool {
  claim result == is_closed_at(self, day.day_number(), hour)

  (began, hours_since) = if hour >= @start_hour {
    (day.day_number(), hour - @start_hour)
  } else {
    (day.day_number() - 1, hour + 24 - @start_hour)
  }

  is_covered = hours_since < @hours
    and @first_day.day_number() <= began
    and (@last_day.map(last => began <= last.day_number()) else true)
  prove is_covered == is_in_spell(self, began, day.day_number(), hour)
  is_covered
}

pub fn Closure.affects(self, day: Date) -> Bool {
  claim result == any hour in 0..24 { is_closed_at(self, day.day_number(), hour) }

  @first_day.day_number() <= day.day_number() and @is_current(day)
}

pub fn Closure.is_current(self, today: Date) -> Bool {
  // It covers an hour of today or a later day.
  claim result == any day: Int {
    day >= today.day_number() and any hour in 0..24 { is_closed_at(self, day, hour) }
  }

  proof closed_on(self, max(today.day_number(), @first_day.day_number()))
  last = @last_day else return true
  overnight = if @start_hour + @hours > 24 { 1 } else { 0 }
  today.day_number() <= last.day_number() + overnight
}

// A closure has an hour in each of its days, and in the one after if it runs past midnight.
proof fn closed_on(closure: Closure, day: time.DayNumber) {
  spec overnight = if closure.start_hour + closure.hours > 24 { 1 } else { 0 }
  claim (any hour in 0..24 { is_closed_at(closure, day, hour) })
    == (closure.first_day.day_number() <= day
      and (if closure.last_day is some(last) { day <= last.day_number() + overnight }))

  prove if is_in_spell(closure, day, day, closure.start_hour) {
    is_closed_at(closure, day, closure.start_hour)
  }

  prove if is_in_spell(closure, day - 1, day, 0) { is_closed_at(closure, day, 0) }
}

// Returns the licensed channels that aren't closed in this hour.
pub fn open_channels(
  licensed: [Channel],
  closures: [Closure],
  day: Date,
  hour: Hour,
) -> List<Channel> {
  claim result
    == licensed.filter(channel => is_open(licensed, closures, channel, day.day_number(), hour))

  closed = Set.of(
    closures.filter(closure => closure.covers(day, hour)).map(closure => closure.channel_khz)
  )
  licensed.filter(channel => not closed.has(channel))
}

pub spec fn is_open(
  licensed: [Channel],
  closures: [Closure],
  channel: Channel,
  day: Int,
  hour: Int,
) -> Bool {
  licensed.has(channel) and every closure in closures {
    closure.channel_khz != channel or not is_closed_at(closure, day, hour)
  }
}
