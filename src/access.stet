// Who is calling, and which rows they may reach. A statement takes each table from one of these
// functions, so a handler can't write to a table that its caller has no right to.

import error
import sql
import server/auth
import server/config
import server/http { SignedIn }
import server/tables
import server/verbs { NoDatabase }

// ## Callers

pub type Tokens { coordinator: config.Tokens }

pub fn read_tokens() -> Tokens {
  Tokens { coordinator: config.token_from_env("COORDINATOR_TOKEN", "coordinator") }
}

pub fn sign_in(request: http.SignInRequest, tokens: Tokens) -> auth.SignIn<Text> {
  auth.by_token(request.bearer(), tokens.coordinator)
}

pub check Coordinator {}

pub Coordinator is verbs.Caller<Text> {
  checks = ["coordinator"]
  fn admit(take by: SignedIn<Text>, _given: (), edit _tx: NoDatabase) -> Coordinator {
    if by.id != "coordinator" { fail error.forbidden("only the coordinator may do this") }
    Coordinator {}
  }
}

// ## Tables

pub type Channels {}
Channels is tables.Shared { name = "channel" }

pub fn channels() -> sql.Rows<Channels> { Channels.rows().read_only() }

pub fn channels_to_change(_: Coordinator) -> sql.Writable<Channels, sql.Everyone> {
  Channels.rows()
}
