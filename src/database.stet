// The tables. Frequencies are in whole kilohertz.
import server/db

pub type Migrations {}

// At startup the server runs any of these that it hasn't run before. To change a table, add a step
// at the end, and never edit one that has run.
pub Migrations is db.Schema {
  steps = [
    // Another app has another id, so neither starts on the other's database.
    db.app_id("244479ca46dedcbc"),
    db.step("create_channel", "create table channel (khz integer primary key check (khz > 0))"),
  ]
}
