// The table of closures. One stays there until it's lifted, even after it has run out.
import error
import format { Flat }
import json { Json }
import sql { Row }
import time { Date }
import server/db { Tx }
import server/row
import ./access { Coordinator }
import ./closure { Closure }

pub data SavedClosure is Json { id: Int, closure: Flat<Closure> }
SavedClosure is Row

// Passes by the closures that were over before this day. It looks back one day, since a closure can
// run on past midnight after its last day. Whether it really does is left to closure.stet.
fn may_last_until(day: Date) -> sql.Fragment<Closure> {
  "coalesce(last_day, 'infinity') >= {day}::date - 1"
}

// The oldest is first.
pub fn current(edit tx: Tx, today: Date) -> List<SavedClosure> {
  tx.all<SavedClosure>(
    "select * from {access.closures()} where {may_last_until(today)} order by id"
  ).filter(saved => saved.closure.value.is_current(today))
}

// Returns every closure that affects any of the days, oldest first, and maybe some that don't.
pub fn near(edit tx: Tx, days: [Date]) -> List<Closure> {
  first = days.min_by(day => day.day_number()) else return []
  tx.all<Closure>("""
    select * from {access.closures()}
    where {may_last_until(first)} and first_day <= any({days}) order by id
    """)
}

// Returns its id.
pub fn insert(coordinator: Coordinator, edit tx: Tx, closure: Closure) -> Int {
  row.required(tx.execute_one<Int>("""
    insert into {access.closures_to_change(coordinator)}
      (channel_khz, first_day, last_day, start_hour, hours, reason)
    values ({closure.channel_khz}, {closure.first_day}, {closure.last_day},
      {closure.start_hour}, {closure.hours}, {closure.reason})
    returning id
    """))
}

pub fn delete(coordinator: Coordinator, edit tx: Tx, id: Int) -> Closure {
  tx.execute_one<Closure>(
    "delete from {access.closures_to_change(coordinator)} where id = {id} returning *"
  ) else fail error.not_found("there's no such closure, or it has been lifted")
}
