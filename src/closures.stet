// The routes by which the coordinator closes a channel for some hours of each day, and lifts that.
import error
import format { Flat }
import json { Json }
import time { Date }
import server/db { Tx }
import server/http { Anyone }
import server/verbs { Verbs }
import ./access { Coordinator }
import ./closure { Closure }
import ./db_clock
import ./outdated_plans
import ./plan { DayHour }
import ./plans
import ./saved_channels
import ./saved_closures { SavedClosure }

pub fn add_routes(edit router: http.Router<Text>) {
  router.query("GET /closures", list_closures)

  // A closure can rebuild a year of plans, as a change of channels does.
  router.with(http.Options { cpu: 1s }, group => {
    group.change("POST /closures", close)
    group.change("DELETE /closures/:id", lift)
  })
}

const max_current = 200

data ClosureList is Json { closures: List<SavedClosure> }
data Closed is Json { saved: Flat<SavedClosure>, hours_lost: List<DayHour> }

fn list_closures(_: Anyone, edit tx: Tx) -> ClosureList {
  today = db_clock.today(edit tx)
  ClosureList { closures: saved_closures.current(edit tx, today) }
}

// A request that matches a current closure changes nothing, since its first reply may have been
// lost.
fn close(coordinator: Coordinator, edit tx: Tx, new: Closure) -> http.Response {
  // The plans are rebuilt once the closure has been saved, and a failure isn't hidden.
  claim if succeeds {
    after saved_closures.insert(_, _, saved) returned _ {
      plans.rebuild(_, :affected_by(saved)) returned _
    }
  }

  claim if succeeds {
    saved_closures.insert(closure: new) returned _
      or (last saved_closures.current returned current
        and current.any(other => other.closure.value == new))
  }

  claim before saved_closures.insert { outdated_plans.catch_up returned _ }
  claim before saved_closures.insert(_, _, saved) {
    (last saved_channels.licensed returned licensed and licensed.has(saved.channel_khz))
      and (last db_clock.today returned day and saved.is_current(day))
      and (last saved_closures.current returned current and current.size < 200)
  }

  // It's never saved beside a twin, which would keep the channel closed once this one is lifted.
  claim before saved_closures.insert(_, _, saved) {
    last saved_closures.current returned current
      and current.all(other => other.closure.value != saved)
  }

  outdated_plans.catch_up(edit tx)
  today = db_clock.today(edit tx)
  current = saved_closures.current(edit tx, today)
  if current.first_where(saved => saved.closure.value == new) is some(same) {
    return closed_reply(200, same.id, new, plans.hours_lost_to(edit tx, new))
  }

  check_allowed(edit tx, new, today, current.size)
  id = saved_closures.insert(coordinator, edit tx, new)
  closed_reply(201, id, new, plans.rebuild(edit tx, :affected_by(new)))
}

fn closed_reply(
  status: u16,
  id: Int,
  closure: Closure,
  hours_lost: List<DayHour>,
) -> http.Response {
  saved = SavedClosure { id, closure: Flat(closure) }
  http.json(status, json.encode(Closed { saved: Flat(saved), hours_lost }))
}

fn check_allowed(edit tx: Tx, new: Closure, today: Date, current_count: Int) {
  if not saved_channels.licensed(edit tx).has(new.channel_khz) {
    fail error.bad_request("that channel isn't licensed")
  }

  if not new.is_current(today) {
    fail error.bad_request("that closure covers no hour of today or a later day")
  }

  if current_count >= max_current {
    fail error.bad_request("there can't be more than {max_current} current closures")
  }
}

fn lift(coordinator: Coordinator, edit tx: Tx, id: Int) {
  // The plans are rebuilt once the closure is gone, and a failure isn't hidden.
  claim if succeeds {
    after saved_closures.delete returned lifted {
      plans.rebuild(_, :affected_by(lifted)) returned _
    }
  }

  claim if succeeds { saved_closures.delete(id: id) returned _ }
  claim before saved_closures.delete { outdated_plans.catch_up returned _ }

  outdated_plans.catch_up(edit tx)
  lifted = saved_closures.delete(coordinator, edit tx, id)
  _ = plans.rebuild(edit tx, :affected_by(lifted))
}
