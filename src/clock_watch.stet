// The job that has the plans catch up when the database's clock is set back over midnight. Every
// copy of the server runs it, and all but the first then find nothing to do.
import tasks
import server/db
import ./outdated_plans
import ./saved_plans

// It sleeps between its checks, since a job that's due at a time would be put off by that same
// clock.
pub fn run() {
  loop {
    // A failed job is restarted after as much as a minute, which is too long to leave a plan
    // unread.
    tasks.limit_waits(30s, catch_up_if_set_back) catch e {
      Log.line("warning: couldn't check the plans against the clock: {e}")
    }

    if tasks.sleep(5s) != :woke { return }
  }
}

fn catch_up_if_set_back() {
  if saved_plans.was_clock_set_back() { db.transaction(tx => outdated_plans.catch_up(edit tx)) }
}
