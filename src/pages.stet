// The web pages on which members read a day's plan.
import error
import markup
import time { Date }
import server/db { Tx }
import server/http { Anyone }
import server/page
import server/verbs { Verbs }
import ./closure { Closure }
import ./database { Day }
import ./day_plan { PlannedHour }
import ./db_clock { Now }
import ./saved_closures
import ./shown_plans
import ./wording { alternate_text, built_text, channel_text, frequency_text, start_text }
import ./saved_plans { SavedPlan }

pub fn add_routes(edit router: http.Router<Text>) {
  router.query("GET /", show_today)
  router.query("GET /plans/:day", show_day)
}

fn show_today(_: Anyone, edit tx: Tx) -> http.Response {
  today = db_clock.today(edit tx)
  respond(edit tx, today)
}

fn show_day(_: Anyone, edit tx: Tx, day: Day) -> http.Response { respond(edit tx, day) }

fn respond(edit tx: Tx, day: Date) -> http.Response {
  match shown_plans.find(edit tx, day) {
    some(saved) => {
      now = db_clock.now(edit tx)

      // A past plan may have been built under other closures than those that are saved now.
      closures: List<Closure> = if day < now.today {
        []
      } else {
        saved_closures.near(edit tx, [day])
      }

      day_page(200, day, "{plan_section(saved, now)}{closures_section(day, closures)}")
    }
    none => day_page(
      404,
      day,
      "<p class='notice'>There is no plan, because no forecast has been uploaded for this day.</p>",
    )
  }
}

// Makes the reply to any request that fails. If the server is at fault for a page, the reply is a
// page too, so that the browser goes on reloading until the plan is back.
pub fn show_error(request: http.Request, failure: error.Error) -> http.Response {
  is_page = request.route() is "/" | "/plans/:day"
  if not is_page or failure.status < 500 { return http.json_errors(request, failure) }

  reloading_page(
    failure.status,
    "Channel plan",
    """
      <h1>Channel plan</h1>
      <p class="notice">The plan can't be shown just now. This page tries again once a minute.</p>
      """,
  )
}

fn day_page(status: u16, day: Date, content: Html) -> http.Response {
  reloading_page(
    status,
    "Channel plan for {day}",
    """
      <nav>
        {day_link(day.plus_days(-1), "Previous day")}
        <a href="/">Today</a>
        {day_link(day.plus_days(1), "Next day")}
      </nav>
      <h1>Channel plan for {day} (UTC)</h1>
      {content}
      """,
  )
}

const style: Html = embed "style.html"

// The page reloads itself, since a member may leave it open for hours.
fn reloading_page(status: u16, title: Str, body: Html) -> http.Response {
  document: Html = """
    <!doctype html>
    <html lang="en">
    <meta charset="utf-8">
    <meta name="viewport" content="width=device-width, initial-scale=1">
    <meta http-equiv="refresh" content="60">
    <title>{title}</title>
    {style}
    {body}
    </html>
    """

  // A plan can change at any time, so a browser mustn't show a copy that it has kept.
  page.html(status, document).header("cache-control", "no-store")
}

// There's no day beyond either end of the calendar.
fn day_link(target: Date?, label: Str) -> Html {
  day = Day.of(target else return "") else return ""
  "<a href='/plans/{day}'>{label}</a>"
}

fn plan_section(saved: SavedPlan, now: Now) -> Html {
  current_hour: Int? = if saved.plan.day == now.today { now.hour } else { none }
  rows = saved.plan.hours.map(
    planned => hour_row(saved, planned, planned.prediction.hour == current_hour)
  )

  notice: Html = if saved.plan.hours.first_where(planned => planned.prediction.hour == current_hour)
      is some(current) {
    now_notice(saved, current)
  } else if saved.plan.day < now.today {
    "<p class='notice'>This day has passed. Its channels may no longer be licensed.</p>"
  } else {
    ""
  }

  """
    {carried_notice(saved)}
    {notice}
    <p class="download"><a href="/plans/{saved.plan.day}/sheet.csv">Download the CSV sheet</a></p>
    <table>
      <thead><tr>
        <th scope="col">Hour (UTC)</th>
        <th scope="col">Channel</th>
        <th scope="col">Alternate</th>
        <th scope="col">Lowest usable (kHz)</th>
        <th scope="col">Target (kHz)</th>
        <th scope="col">Maximum usable (kHz)</th>
      </tr></thead>
      <tbody>{rows}</tbody>
    </table>
    <p>Built {built_text(saved)} UTC. The target is 85 percent of the maximum usable frequency.</p>
    """
}

fn carried_notice(saved: SavedPlan) -> Html {
  source = saved.plan.carried_from else return ""
  "<p class='notice'>No forecast for this day. Carried over from {source}.</p>"
}

fn now_notice(saved: SavedPlan, current: PlannedHour) -> Html {
  label = if current.alternate_khz is none { "" } else { "Alternate: " }
  """
    <p class="notice">
      Now, in the {start_text(current.prediction.hour)} UTC hour: <strong>{channel_text(:page, current)}</strong>.
      {label}<strong>{alternate_text(:page, saved, current)}</strong>.
    </p>
    """
}

fn hour_row(saved: SavedPlan, planned: PlannedHour, is_now: Bool) -> Html {
  window = planned.prediction.window()
  class = if is_now { "now" } else { "" }
  """
    <tr class="{class}">
      <th scope="row">{start_text(planned.prediction.hour)}</th>
      <td><strong>{channel_text(:page, planned)}</strong></td>
      <td>{alternate_text(:page, saved, planned)}</td>
      <td>{window.luf_khz}</td>
      <td>{window.target_khz()}</td>
      <td>{window.muf_khz}</td>
    </tr>
    """
}

fn closures_section(day: Date, closures: [Closure]) -> Html {
  items =
    closures.filter(closure => closure.affects(day)).map(closure => closure_item(day, closure))
  if items.is_empty() { return "" }
  "<h2>Closures</h2><ul>{items}</ul>"
}

fn closure_item(day: Date, closure: Closure) -> Html {
  starts = List
    .filled_by(24, hour => hour)
    .filter(hour => closure.covers(day, hour))
    .map(hour => start_text(hour))
  """
    <li>
      <strong>{frequency_text(:page, closure.channel_khz)}</strong> is closed in these hours (UTC): {starts.join(", ")}.
      <div class="reason">{closure.reason}</div>
    </li>
    """
}
