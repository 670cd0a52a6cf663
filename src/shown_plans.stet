// Decides which of the saved plans a reader may see.
import error
import time { Date }
import server/db { Tx }
import ./outdated_plans
import ./saved_plans { Freshness, SavedPlan }

// Returns none if the day has no forecast, unless it's carried over and is no later than tomorrow.
pub fn find(edit tx: Tx, day: Date) -> SavedPlan? {
  // A day that has missed a change, and is no longer past, is only shown if it's still right.
  claim if succeeds {
    last saved_plans.freshness returned known
      and (if known.today <= day < known.up_to_date_from {
        last outdated_plans.between(_, first, final) returned found
          and first == day
          and final == day
          and found.is_empty()
      })
  }

  Freshness { today, up_to_date_from } = saved_plans.freshness(edit tx)
  if today <= day < up_to_date_from and not outdated_plans.between(edit tx, day, day).is_empty() {
    fail error.unavailable("the clock was set back, and this plan hasn't caught up yet")
  }

  saved = try saved_plans.between(edit tx, day, day).first()
  is_waiting = saved.plan.carried_from is not none and time.days_between(today, day) > 1
  if is_waiting { none } else { copy saved }
}
