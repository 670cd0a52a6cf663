// Every copy of the server goes by the database's clock, so that they agree on when a day begins.
// It stands still during a transaction. Call `today` for the date, or `now` if you need the hour
// too. Put `today_sql` in a statement only to save the trip that asking first would take.
import sql { Row }
import time { Date, Hour }
import server/db { Tx }
import server/row

pub const today_sql: Sql = "(now() at time zone 'UTC')::date"

pub fn today(edit tx: Tx) -> Date { row.required(tx.one<Date>("select {today_sql}")) }

pub data Now is Row { today: Date, hour: Hour }

pub fn now(edit tx: Tx) -> Now {
  row.required(
    tx.one<Now>(
      "select {today_sql} as today, extract(hour from now() at time zone 'UTC')::int as hour"
    )
  )
}
