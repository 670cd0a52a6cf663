// The CSV sheet that net control prints.
import csv
import error
import server/db { Tx }
import server/http { Anyone }
import server/sheets
import server/verbs { Verbs }
import ./database { Day }
import ./shown_plans
import ./wording { alternate_text, built_text, channel_text, start_text }

pub fn add_routes(edit router: http.Router<Text>) {
  router.query("GET /plans/:day/sheet.csv", download)
}

// Each row has the day and the time of the build, so that a printed sheet can be told from a newer
// one.
fn download(_: Anyone, edit tx: Tx, day: Day) -> http.Response {
  saved = shown_plans.find(edit tx, day)
    else fail error.not_found("no forecast has been uploaded for this day")

  var sheet = csv.Writer.for_people(',')
  sheet.write_row([
    "Day", "Hour (UTC)", "Channel (kHz)", "Alternate (kHz)", "LUF (kHz)", "Target (kHz)",
    "MUF (kHz)", "Built (UTC)", "Carried over from",
  ])
  for planned in saved.plan.hours {
    window = planned.prediction.window()
    sheet.write_row([
      "{day}",
      start_text(planned.prediction.hour),
      channel_text(:sheet, planned),
      alternate_text(:sheet, saved, planned),
      "{window.luf_khz}",
      "{window.target_khz()}",
      "{window.muf_khz}",
      built_text(saved),
      if saved.plan.carried_from is some(source) { "{source}" } else { "" },
    ])
  }

  sheets.download("channel-plan-{day}.csv", sheet).header("cache-control", "no-store")
}
