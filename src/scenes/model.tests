// Compares every page and sheet with a plain model, after each of a series of generated actions.
// The model checks the code, so it mustn't call the code's planning.
import json
import time
import server/scenarios { kill, move_clock, start }
import ../closure
import ../main { with_server }
import ./helpers {
  SentClosure, SentHour, carried_from, close, has_no_plan, lift, listed_ids, must_license,
  must_upload, nearby_days, page_rows, set_clock_back, sheet_lines, sheet_rows, shown_closures,
}

with main

// These are close together, so that ties and the ends of a window are common.
type SmallKhz = Int where 1 <= it <= 20
type FewChannels = List<SmallKhz> where it.size <= 6
pub type DayNumber = Int where 0 <= it <= 2  // Yesterday, today or tomorrow, as the scene begins.
type Shifts = Int where 1 <= it <= 3         // A shift is 8 hours.
type ShiftsBack = Int where 1 <= it <= 12
pub type Position = Int where 0 <= it <= 5  // This picks from a list, going around if it's shorter.

pub data Spell {
  channel: Position,
  first: DayNumber,
  last: DayNumber?,
  start_hour: time.Hour,
  hours: closure.HourCount,
}

type Action =
  | license(FewChannels)
  | forecast(DayNumber, SmallKhz, SmallKhz)
  | resend(Position)
  | close(Spell)
  | close_again(Position)
  | lift(Position)
  | skip(Shifts)
  | set_back(ShiftsBack)
  | crash

type Actions = List<Action> where it.size <= 10

// The model is written from SPEC.md and the tickets alone.
fn model_choice(sent: SentHour, is_allowed: fn(Int) -> Bool) -> Int? {
  target = sent.muf_khz * 85 / 100
  var best: Int? = none
  for khz in sent.luf_khz..=sent.muf_khz {
    is_nearer = best.map(lower => (khz - target).abs() < (lower - target).abs()) else true
    if is_allowed(khz) and is_nearer { best = khz }
  }

  best
}

// It lists every hour that's closed, counted from the start of yesterday.
pub data ModelClosure { id: Int, khz: Int, spell: Spell, closed: List<Int> }

fn model_hours(spell: Spell) -> List<Int> {
  var closed = List<Int>()
  last: Int = spell.last.map(day => Int(day)) else 19  // No scene lasts that long.
  for day in Int(spell.first)..=last {
    for after in 0..spell.hours { closed.push(24 * day + spell.start_hour + after) }
  }

  closed
}

// Each line has the hour, the channel, the alternate, the LUF, the target and the MUF.
pub fn model_plan(
  licensed: [Int],
  hours: [SentHour],
  closures: [ModelClosure] = [],
  day: Int = 0,
) -> List<Text> {
  hours.map(sent => {
    open = licensed.filter(
      khz => not closures.any(made => made.khz == khz and made.closed.has(24 * day + sent.hour))
    )
    var shown = "No eligible channel|No alternate"
    if model_choice(sent, khz => open.has(khz)) is some(first) {
      second = model_choice(sent, khz => open.has(khz) and (khz - first).abs() >= 50)
        else model_choice(sent, khz => open.has(khz) and khz != first)
      shown = "{first}|{second.map(khz => "{khz}") else "No alternate"}"
    }

    "{sent.hour.zero_pad(2)}:00|{shown}|{sent.luf_khz}|{sent.muf_khz * 85 / 100}|{sent.muf_khz}"
  })
}

data ModelPlan { lines: List<Text>, source: Int? }

// The maps are keyed by a day's position in nearby_days.
data Model {
  scale: Int,
  hours_since_yesterday: Int = 24 + 9,
  licensed: List<Int> = [],
  closures: List<ModelClosure> = [],
  forecasts: Map<Int, List<SentHour>> = Map(),
  planned: Map<Int, ModelPlan> = Map(),
  records: Map<Int, List<List<Text>>> = Map(),  // The last sheet that was seen of each day.
}

fn Model.today(self) -> Int { @hours_since_yesterday / 24 }

fn Model.is_current(self, closed: [Int]) -> Bool { closed.any(hour => hour / 24 >= @today()) }

// The model plans every day afresh, so a day that the server should have rebuilt and didn't shows.
fn Model.replan(edit self) {
  for number in @today()..nearby_days.size { @plan(number) }
}

// Goes by the day's own forecast, or the latest of the three days before it.
fn Model.plan(edit self, number: Int) {
  latest = @forecasts.keys().filter(other => number - 3 <= other <= number).max() else return
  @planned[number] = ModelPlan {
    lines: model_plan(@licensed, @forecasts[latest], @closures, number),
    source: if latest == number { none } else { latest },
  }
}

fn Model.shown(self, number: Int) -> ModelPlan? {
  plan = try @planned.get(number)
  if plan.source is not none and number > @today() + 1 { none } else { copy plan }
}

fn Model.upload(edit self, number: Int, hours: List<SentHour>) {
  must_upload(nearby_days[number], hours.reversed())
  if @forecasts.get(number) == hours { return }
  @forecasts[number] = hours
  @plan(number)
  _ = @records.swap_remove(number)
}

// Does the action to both the server and the model.
fn Model.act(edit self, action: Action) {
  match action {
    :license(channels) => {
      @licensed = channels.map(khz => @scale * khz)
      must_license(@licensed)
    }
    :forecast(number, luf, muf) => {
      var hours = List.filled_by(24, hour => SentHour {
        hour,
        luf_khz: (luf + hour) % 8 * @scale,
        muf_khz: (muf + hour) % 24 * @scale,
      })

      // A highest MUF of 23 would be taken for megahertz.
      hours[23 - muf].muf_khz = max(23 * @scale, 100)
      @upload(number, hours)
    }
    :resend(position) => if not @forecasts.is_empty() {
      number = @forecasts.keys()[position % @forecasts.size]
      @upload(number, copy @forecasts[number])
    }
    :close(spell) => {
      @close(
        if @licensed.is_empty() { 1 } else { @licensed[spell.channel % @licensed.size] },
        spell,
      )
    }
    :close_again(position) => if not @closures.is_empty() {
      made = copy @closures[position % @closures.size]
      @close(made.khz, made.spell)
    }
    :lift(position) => if not @closures.is_empty() {
      expect lift(@closures.remove(position % @closures.size).id).status() == 204
    }
    :skip(shifts) => {
      move_clock(8h * shifts)
      @hours_since_yesterday += 8 * shifts
    }
    :set_back(most) => {
      shifts = min(most, @hours_since_yesterday / 8)  // The model has no day before yesterday.
      set_clock_back(8h * shifts)
      @hours_since_yesterday -= 8 * shifts
    }
    :crash => {
      kill()
      start([])
    }
  }

  @replan()
}

fn Model.close(edit self, khz: Int, drawn: Spell) {
  spell = Spell { ..drawn, channel: 0 }  // Two positions can pick the same channel.
  reply = close(SentClosure {
    channel_khz: khz,
    first_day: nearby_days[spell.first],
    last_day: spell.last.map(day => copy nearby_days[day]),
    start_hour: spell.start_hour,
    hours: spell.hours,
  })

  closed = model_hours(spell)
  if @is_current(closed) and @closures.any(made => made.khz == khz and made.spell == spell) {
    expect reply.status() == 200
  } else if @is_current(closed) and @licensed.has(khz) {
    expect reply.status() == 201
    @closures.push(ModelClosure { id: reply.int_at("id"), khz, spell, closed })
    @replan()
  } else {
    expect reply.status() == 400
    return
  }

  // Lifting the id in the reply ends it, however often it was sent.
  var without = copy self
  without.closures.retain(made => made.id != reply.int_at("id"))
  without.replan()
  expect without.closures.all(made => made.khz != khz or made.spell != spell)

  // Every day that will have a plan counts, even if it isn't shown yet.
  var lost = List<Text>()
  for number, day in nearby_days {
    otherwise = without.planned.get(number) else continue
    for hour, line in @planned[number].lines {
      if line.contains("No eligible") and not otherwise.lines[hour].contains("No eligible") {
        lost.push(json.object().put("day", day).put("hour", hour).finish())
      }
    }
  }

  expect reply.json_at("hours_lost") == "[{lost.join(",")}]"
}

fn Model.compare(edit self) {
  expect listed_ids() == @closures.filter(made => @is_current(made.closed)).map(made => made.id)
  for number, day in nearby_days {
    if @shown(number) is some(ModelPlan { lines, source }) {
      // A past day's sheet stays whole, and any other that changes has a later time.
      sheet = sheet_rows(day)
      if @records.get(number) is some(record) {
        expect sheet == record or (number >= @today() and sheet[1][7] > record[1][7])
      }

      @records[number] = sheet

      expect sheet_lines(day) == lines
      expect carried_from(day) == (source.map(earlier => copy nearby_days[earlier]) else "")
      expect page_rows("/plans/{day}").map(row => row.join("|").replace(" kHz", "")) == lines
      expect shown_closures(day) == @closures.filter_map(made => {
        starts = made.closed
          .filter(hour => hour / 24 == number)
          .map(hour => "{(hour % 24).zero_pad(2)}:00")
        if starts.is_empty() or number < @today() { return none }
        some("{made.khz}|{starts.join(", ")}|Broadcaster")
      })
    } else {
      expect has_no_plan(day)
    }
  }
}

type Stock = bare | own_plans | carried_plans

test "each page and sheet agrees with a plain model, as the days go by" (
  actions: Actions,
  is_spread: Bool,
  stocked: Stock,
) {
  set_time_limit(2m)
  compare_with_model(actions, is_spread, stocked)
}

type FewActions = List<Action> where it.size <= 4
type DaysFast = Int where 1 <= it <= 4

test "they agree with the model after a fast clock is put right, whatever was done meanwhile" (
  days: DaysFast,
  meanwhile: FewActions,
  afterward: FewActions,
  stocked: Stock,
) {
  set_time_limit(2m)
  ahead = List.filled(days, Action.skip(3))
  actions = ahead + meanwhile + [Action.set_back(3 * days)] + afterward
  compare_with_model(actions, true, stocked)
}

fn compare_with_model(actions: [Action], is_spread: Bool, stocked: Stock) {
  // Few runs would otherwise have both channels and a plan for a closure to change.
  stock: List<Action> = match stocked {
    :bare => []
    :own_plans => [:license([4, 9, 12, 14]), :forecast(1, 3, 9), :forecast(2, 1, 17)]
    :carried_plans => [:license([4, 9, 12, 14]), :forecast(0, 3, 9)]
  }

  with_server(() => {
    // Only spread channels can be 50 kHz apart.
    var model = Model { scale: if is_spread { 10 } else { 1 } }
    for action in stock + actions {
      model.act(action)
      model.compare()
    }
  })
}
