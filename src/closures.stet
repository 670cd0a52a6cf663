// The routes by which the coordinator closes a channel for some hours of each day, and lifts that.
import error
import format { Flat }
import json { Json }
import sql { Row }
import time { Date }
import server/db { Tx }
import server/http { Anyone }
import server/row
import server/verbs { Verbs }
import ./access { Coordinator }
import ./closure { Closure }
import ./database
import ./plans { DayHour }

pub fn add_routes(edit router: http.Router<Text>) {
  router.query("GET /closures", list_closures)

  // A closure can rebuild a year of plans, as a change of channels does.
  router.with(http.Options { cpu: 1s }, group => {
    group.change("POST /closures", close)
    group.change("DELETE /closures/:id", lift)
  })
}

const max_current = 200

data SavedClosure is Json { id: Int, closure: Flat<Closure> }
SavedClosure is Row

data ClosureList is Json { closures: List<SavedClosure> }
data Closed is Json { saved: Flat<SavedClosure>, hours_lost: List<DayHour> }

fn list_closures(_: Anyone, edit tx: Tx) -> ClosureList {
  today = database.today(edit tx)
  ClosureList { closures: current_closures(edit tx, today) }
}

// The oldest is first.
fn current_closures(edit tx: Tx, today: Date) -> List<SavedClosure> {
  tx.all<SavedClosure>("""
    select * from {access.closures()}
    where coalesce(last_day, 'infinity') >= {today}::date - 1 order by id
    """)
    .filter(saved => saved.closure.value.is_current(today))
}

// A request that matches a current closure changes nothing, since its first reply may have been
// lost.
fn close(coordinator: Coordinator, edit tx: Tx, new: Closure) -> http.Response {
  // The plans are rebuilt once the closure has been saved, and a failure isn't hidden.
  claim if succeeds {
    after insert_closure(_, _, saved) returned _ { plans.rebuild_affected(_, saved) returned _ }
  }

  claim if succeeds {
    insert_closure(closure: new) returned _
      or (last current_closures returned current
        and current.any(other => other.closure.value == new))
  }

  claim before insert_closure { plans.catch_up returned _ }
  claim before insert_closure(_, _, saved) {
    (last plans.licensed_channels returned licensed and licensed.has(saved.channel_khz))
      and (last database.today returned day and saved.is_current(day))
      and (last current_closures returned current and current.size < 200)
  }

  // It's never saved beside a twin, which would keep the channel closed once this one is lifted.
  claim before insert_closure(_, _, saved) {
    last current_closures returned current and current.all(other => other.closure.value != saved)
  }

  plans.catch_up(edit tx)
  today = database.today(edit tx)
  current = current_closures(edit tx, today)
  if current.first_where(saved => saved.closure.value == new) is some(same) {
    return closed_reply(200, same.id, new, plans.hours_lost_to(edit tx, new))
  }

  check_allowed(edit tx, new, today, current.size)
  id = insert_closure(coordinator, edit tx, new)
  closed_reply(201, id, new, plans.rebuild_affected(edit tx, new))
}

fn closed_reply(
  status: u16,
  id: Int,
  closure: Closure,
  hours_lost: List<DayHour>,
) -> http.Response {
  saved = SavedClosure { id, closure: Flat(closure) }
  http.json(status, json.encode(Closed { saved: Flat(saved), hours_lost }))
}

fn check_allowed(edit tx: Tx, new: Closure, today: Date, current_count: Int) {
  if not plans.licensed_channels(edit tx).has(new.channel_khz) {
    fail error.bad_request("that channel isn't licensed")
  }

  if not new.is_current(today) {
    fail error.bad_request("that closure covers no hour of today or a later day")
  }

  if current_count >= max_current {
    fail error.bad_request("there can't be more than {max_current} current closures")
  }
}

// Returns its id.
fn insert_closure(coordinator: Coordinator, edit tx: Tx, closure: Closure) -> Int {
  row.required(tx.execute_one<Int>("""
    insert into {access.closures_to_change(coordinator)}
      (channel_khz, first_day, last_day, start_hour, hours, reason)
    values ({closure.channel_khz}, {closure.first_day}, {closure.last_day},
      {closure.start_hour}, {closure.hours}, {closure.reason})
    returning id
    """))
}

fn lift(coordinator: Coordinator, edit tx: Tx, id: Int) {
  // The plans are rebuilt once the closure is gone, and a failure isn't hidden.
  claim if succeeds {
    after delete_closure returned lifted { plans.rebuild_affected(_, lifted) returned _ }
  }

  claim if succeeds { delete_closure(id: id) returned _ }
  claim before delete_closure { plans.catch_up returned _ }

  plans.catch_up(edit tx)
  lifted = delete_closure(coordinator, edit tx, id)
  _ = plans.rebuild_affected(edit tx, lifted)
}

fn delete_closure(coordinator: Coordinator, edit tx: Tx, id: Int) -> Closure {
  tx.execute_one<Closure>(
    "delete from {access.closures_to_change(coordinator)} where id = {id} returning *"
  ) else fail error.not_found("there's no such closure, or it has been lifted")
}
