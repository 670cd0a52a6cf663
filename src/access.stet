// Who is calling, and which rows they may reach. A statement takes each table from one of these
// functions, so a handler can't write to a table that its caller has no right to.

import error
import sql
import server/auth
import server/config
import server/http { SignedIn }
import server/tables
import server/verbs { NoDatabase }

// ## Callers

pub type Tokens { coordinator: config.Tokens, station: config.Tokens }

pub fn read_tokens() -> Tokens {
  coordinator = config.token_from_env("COORDINATOR_TOKEN", "coordinator")
  station = config.token_from_env("STATION_TOKEN", "station")
  if station.overlaps(coordinator) {
    fail config.invalid("STATION_TOKEN", "it's the same as COORDINATOR_TOKEN")
  }

  Tokens { coordinator, station }
}

pub fn sign_in(request: http.SignInRequest, tokens: Tokens) -> auth.SignIn<Text> {
  proof = auth.verify_token(request.bearer(), tokens.coordinator)
    else auth.verify_token(request.bearer(), tokens.station)
  auth.by_proof(proof, 0)  // Neither outranks the other, so they're told apart by name.
}

pub check Coordinator {}

pub Coordinator is verbs.Caller<Text> {
  checks = ["coordinator"]
  fn admit(take by: SignedIn<Text>, _given: (), edit _tx: NoDatabase) -> Coordinator {
    claim succeeds == (by.id == "coordinator")

    if by.id != "coordinator" { fail error.forbidden("only the coordinator may do this") }
    Coordinator {}
  }
}

pub check Station {}

pub Station is verbs.Caller<Text> {
  checks = ["station"]
  fn admit(take by: SignedIn<Text>, _given: (), edit _tx: NoDatabase) -> Station {
    claim succeeds == (by.id == "station")

    if by.id != "station" {
      fail error.forbidden("only the forecasting station may do this")
    }

    Station {}
  }
}

// ## Tables

pub type Channels {}
Channels is tables.Shared { name = "channel" }

pub fn channels() -> sql.Rows<Channels> { Channels.rows().read_only() }

pub fn channels_to_change(_: Coordinator) -> sql.Writable<Channels, sql.Everyone> {
  Channels.rows()
}

pub type Closures {}
Closures is tables.Shared { name = "closure" }

pub fn closures() -> sql.Rows<Closures> { Closures.rows().read_only() }

pub fn closures_to_change(_: Coordinator) -> sql.Writable<Closures, sql.Everyone> {
  Closures.rows()
}

// package.stet lets only saved_plans.stet reach these three.
pub type Plans {}
Plans is tables.Shared { name = "plan" }

pub type PlanHours {}
PlanHours is tables.Shared { name = "plan_hour" }

// Its one row has the first day whose plan is known to be up to date, in the column `since`.
pub type Freshness {}
Freshness is tables.Shared { name = "in_step" }

pub fn plans() -> sql.Writable<Plans, sql.Everyone> { Plans.rows() }
pub fn plan_hours() -> sql.Writable<PlanHours, sql.Everyone> { PlanHours.rows() }
pub fn freshness() -> sql.Writable<Freshness, sql.Everyone> { Freshness.rows() }
