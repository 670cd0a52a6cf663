# Notes

## Rules that must always hold
A channel is *eligible* in an hour if it's licensed, no closure of it covers that hour, and it lies
from the hour's lowest usable frequency (LUF) up to its maximum usable frequency (MUF).

1. I'm never sent to a channel, first or alternate, below the hour's LUF or above its MUF.
2. Whatever the clock has done, no plan for today or later names a channel, first or alternate, that we
   aren't licensed for or that's closed in its hour. An alternate, on any day, was licensed when it was
   planned.
3. I get the eligible channel nearest 85 percent of the MUF, rounded down, and the lower of two that
   are equally near.
4. An hour says that it has no channel when none is eligible, and only then.
5. An alternate is never its hour's first channel. An hour says "No alternate" only when fewer than
   two channels are eligible.
6. The page and net control's sheet show the same plan: all 24 hours of the latest forecast for that
   day, or for the day that it's carried over from. Rule 7 is the one exception.
7. While a day is past, only a new forecast of its own changes its plan, its "Built" time or its
   "Carried over from" date, or gives it a plan if it had none. The forecast that's already its own
   isn't new, whatever the order of its hours.
8. A day that has its own forecast never shows another day's.
9. A plan that's carried over always says so, and from which day, on both the page and the sheet.
10. Only the coordinator changes the channels, closes one or lifts a closure, and only the forecasting
    station uploads forecasts.
11. Lifting a closure leaves today's and later plans with the channels and alternates that they'd have
    had without it.
12. However often I send a closure, one lifting ends it. Twins that an earlier version saved are
    separate closures, and each is lifted by its own id.

## Other rules

### Channels and forecasts
- A channel is 1 to 1,000,000 kHz, and a LUF or a MUF is 0 to 1,000,000 kHz. The net may have up to
  1,000 channels, or none. One that's listed twice counts once.
- A forecast is refused whole with 400 if it lacks an hour or repeats one, or if its highest MUF is from
  1 to 99, which is taken to be megahertz. One in megahertz that's already saved is planned and carried
  over like any other, but is refused if it's sent again.
- A LUF above its MUF, or a MUF of 0 all day, is a blackout and not a mistake. Those hours have no channel.
- A forecast may be for a past day, or for one up to 366 days ahead. Either is planned with the
  channels that are licensed when it's uploaded, and obeys every closure that hasn't been lifted, even
  one that's no longer current.
- A request's body may have up to 65,536 bytes, and a longer one gets 413. An `Idempotency-Key` is ignored.

### When a plan is built
- Every change takes effect at once, and a sheet that was printed before it is then out of date.
- A change rebuilds these plans, even if their channels come out the same, and no others:
  - An upload rebuilds its own day, unless rule 7 forbids that, and the days from today on that it's
    carried over to. It gets 204 either way.
  - A change of channels rebuilds today and every later day.
  - Closing or lifting rebuilds those of them in which the closure covers an hour.
- All of today is rebuilt, even hours that are over, so a past sheet is the day's last plan and not a log.
- The nightly rebuild logs a warning if the next day has no forecast, and names the day that it's
  carried over from, if there is one. If the server was off at its hour, it runs once at the next
  start, for the day after that start.
- The page and the sheet give the time of the plan's build, to the second. Each build of a day shows a
  later time than the one before, so a burst of builds runs ahead of the clock, by up to a second each.
  A day that stops being past only gets a later time if its plan changes.

### Pages and sheets
- A day with no plan has a page that says so, and both that and its sheet have status 404.
- A past day's page warns that the day has passed. Its sheet is a record, and has no warning.
- Today's page marks the current hour. Every page reloads itself once a minute. If the plan can't
  be read, as when the database is down, the page says so and goes on reloading. It needn't outlast
  the server: a reload that can't reach that gets the browser's own error.
- The page of a plan for today or later lists the closures that cover any of its hours, oldest first,
  each with its channel, the start of each hour that's closed on that day, and its reason as typed.

### Alternates
- An hour's alternate is chosen by rule 3 from the other eligible channels that are at least 50 kHz
  from its first. If there's none of those, it's chosen from all the other eligible channels.
- It's shown next to the channel: in the page's table, in its "Now" notice, and on the sheet.
- A plan that was already past when the database got alternates says "Not recorded" for each of them.

### Closures
- On each day from `first_day` to `last_day`, a closure closes its channel at `start_hour` for `hours`
  hours, running on past midnight. If `last_day` is left out or null, replies leave it out.
- Closures may overlap, and they outlast changes to the list of channels.
- A closure is current if it's not lifted and covers an hour of today, even one that's over, or of a
  later day. One that's no longer current isn't listed, but can still be lifted.
- A new closure is refused with 400 for a bad field, a last day before the first, a channel that isn't
  licensed, if it wouldn't be current, or if it would make more than 200 current.
- A reason is 1 to 200 Unicode code points. It can't have a NUL, which Postgres can't store.
- A request repeats a current closure if it has the same channel, days, start hour, hours and reason. It
  gets the oldest such closure's reply, even at the limit or if the channel has been withdrawn.
- `hours_lost` has the hours from today on that have no channel and would have one without that
  closure, in time order. It counts each day after tomorrow to which a saved forecast will be carried
  over if no other arrives, though that day gets 404 until it's tomorrow.

### Carrying over
- A day that's carried over doesn't count as having a forecast, so nothing is carried on from it.
- It's the forecast that's carried over, and the plan is otherwise like any other. It follows the
  channels that are licensed now and the closures of its own day, and has its own "Built" time.
- It's there as soon as midnight makes its day tomorrow, and its "Built" time may be from before that.
- Above the table, its page says "No forecast for this day. Carried over from 2027-03-01."
- Every sheet's last column, "Carried over from", has that date in each row, or is empty if the day has
  its own forecast.
