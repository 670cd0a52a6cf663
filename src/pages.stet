// The web pages on which members read a day's plan.
import markup
import time { Date }
import server/db { Tx }
import server/http { Anyone }
import server/page
import server/verbs { Verbs }
import ./database { Day }
import ./day_plan { PlannedHour }
import ./plans { Plan }

pub fn add_routes(edit router: http.Router<Text>) {
  router.query("GET /", show_today)
  router.query("GET /plans/:day", show_day)
}

fn show_today(_: Anyone, edit tx: Tx) -> http.Response {
  today = database.today(edit tx)
  respond(edit tx, today)
}

fn show_day(_: Anyone, edit tx: Tx, day: Day) -> http.Response { respond(edit tx, day) }

fn respond(edit tx: Tx, day: Date) -> http.Response {
  response = match plans.find(edit tx, day) {
    some(plan) => page.html(200, layout(day, plan_section(plan, database.now(edit tx))))
    none => page.html(
      404,
      layout(
        day,
        "<p class='notice'>There is no plan, because no forecast has been uploaded for this day.</p>",
      ),
    )
  }

  // A plan can change at any time, so a browser mustn't show a copy that it has kept.
  response.header("cache-control", "no-store")
}

const style: Html = embed "style.html"

// The page reloads itself, since a member may leave it open for hours.
fn layout(day: Date, content: Html) -> Html {
  """
    <!doctype html>
    <html lang="en">
    <meta charset="utf-8">
    <meta name="viewport" content="width=device-width, initial-scale=1">
    <meta http-equiv="refresh" content="60">
    <title>Channel plan for {day}</title>
    {style}
    <nav>
      {day_link(day.plus_days(-1), "Previous day")}
      <a href="/">Today</a>
      {day_link(day.plus_days(1), "Next day")}
    </nav>
    <h1>Channel plan for {day} (UTC)</h1>
    {content}
    </html>
    """
}

// There's no day beyond either end of the calendar.
fn day_link(target: Date?, label: Str) -> Html {
  day = Day.of(target else return "") else return ""
  "<a href='/plans/{day}'>{label}</a>"
}

fn plan_section(plan: Plan, now: Moment) -> Html {
  today = time.date(now)
  current_hour: Int? = if plan.day == today { time.time_of_day(now).hour } else { none }
  rows = plan.hours.map(planned => hour_row(planned, planned.prediction.hour == current_hour))

  notice: Html = if plan.hours.first_where(planned => planned.prediction.hour == current_hour)
      is some(current) {
    "<p class='notice'>Now, in the {current.start_text()} UTC hour: <strong>{channel_text(current)}</strong></p>"
  } else if plan.day < today {
    "<p class='notice'>This day has passed. Its channels may no longer be licensed.</p>"
  } else {
    ""
  }

  """
    {notice}
    <p class="download"><a href="/plans/{plan.day}/sheet.csv">Download the CSV sheet</a></p>
    <table>
      <thead><tr>
        <th scope="col">Hour (UTC)</th>
        <th scope="col">Channel</th>
        <th scope="col">Lowest usable (kHz)</th>
        <th scope="col">Target (kHz)</th>
        <th scope="col">Maximum usable (kHz)</th>
      </tr></thead>
      <tbody>{rows}</tbody>
    </table>
    <p>Built {plan.built_text()} UTC. The target is 85 percent of the maximum usable frequency.</p>
    """
}

fn hour_row(planned: PlannedHour, is_now: Bool) -> Html {
  window = planned.prediction.window()
  class = if is_now { "now" } else { "" }
  """
    <tr class="{class}">
      <th scope="row">{planned.start_text()}</th>
      <td><strong>{channel_text(planned)}</strong></td>
      <td>{window.luf_khz}</td>
      <td>{window.target_khz()}</td>
      <td>{window.muf_khz}</td>
    </tr>
    """
}

fn channel_text(planned: PlannedHour) -> Text {
  if planned.channel_khz is some(khz) { "{khz} kHz" } else { day_plan.no_channel_text }
}
