// Who is calling, and which rows they may reach. A statement takes each table from one of these
// functions, so a handler can't write to a table that its caller has no right to.

import sql
import server/tables

// ## Tables

pub type Channels {}
Channels is tables.Shared { name = "channel" }

pub fn channels() -> sql.Rows<Channels> { Channels.rows().read_only() }
