# Notes

## Open questions about the spec
- Should lifting a closure also lift a twin that an earlier version saved? The ticket says that such
  twins stay, but also that one lifting ends a closure however often it's sent. For now a lifting removes
  just its own id, so rule 13 holds for what's sent from this version on.
- Should a clock that's set back by months or years rewrite every day since? The ticket says that any day
  which stops being past follows the present channels, so it does, and those days' old sheets are lost.

## Rules that must always hold
A channel is *eligible* in an hour if it's licensed, no closure of it covers that hour, and it lies
from the hour's lowest usable frequency (LUF) up to its maximum usable frequency (MUF).

1. I'm never sent to a channel, first or alternate, below the hour's LUF or above its MUF.
2. No plan for today or a later day sends me to a channel that we aren't licensed for, whatever the
   clock has done. An alternate, on any day, was licensed when it was planned.
3. I get the eligible channel nearest 85 percent of the MUF, rounded down, and the lower of two that
   are equally near.
4. An hour says that it has no channel when none is eligible, and only then.
5. The page and net control's sheet show the same plan: all 24 hours of the latest forecast for that
   day, or for the day that it's carried over from. Rule 12 is the one exception.
6. Only the coordinator changes the channels, closes one or lifts a closure, and only the forecasting
   station uploads forecasts.
7. No plan for today or later names a channel, first or alternate, in an hour when it's closed, whatever
   the clock has done.
8. An alternate is never its hour's first channel. An hour says "No alternate" only when fewer than
   two channels are eligible.
9. Lifting a closure leaves today's and later plans with the channels and alternates that they'd have
   had without it.
10. A day that has its own forecast never shows another day's.
11. A plan that's carried over always says so, and from which day, on both the page and the sheet.
12. While a day is past, only a new forecast of its own changes its plan.
13. However often I send a closure, one lifting ends it.

## Other rules
- Days and hours are UTC, so every day has 24 hours.
- Every change takes effect at once, and a sheet that was printed before it is then out of date.
- Anyone who can reach the service may read the plans, the channels and the closures.
- Editing the database by hand isn't supported.
- A channel is 1 to 1,000,000 kHz, and a LUF or a MUF is 0 to 1,000,000 kHz. The net may have up to
  1,000 channels, or none. One that's listed twice counts once.
- A forecast whose LUF is above its MUF is a blackout and not a mistake. That hour has no channel.
- A forecast in megahertz gets its 400 even if it's a past day's own, sent again. One that was saved
  before that limit stays, and is planned and carried over like any other.
- A forecast that lacks an hour or repeats one is refused whole, and the earlier one stays.
- A forecast may be for a past day, or for one up to 366 days ahead. Either is planned with the
  channels that are licensed when it's uploaded, and obeys every closure that hasn't been lifted, even
  one that's no longer current.
- A change of channels rebuilds today's plan and every later one. A past day keeps the plan it had, and
  its page warns that the day has passed. Its sheet is a record, and has no warning.
- A change rebuilds all of today, even hours that are over, so a past sheet is the day's last plan and
  not a log.
- Sending a past day its own forecast again, with the same hours in any order, gets 204 and leaves its
  plan and "Built" time alone. The days from today on that it's carried over to are still rebuilt.
- The page and the sheet give the time of the plan's build, to the second. Each build of a day shows a
  later time than the one before, so a burst of builds runs ahead of the clock, by up to a second each.
- Today is by the database's clock. If that's set back, however far, each day that stops being past
  follows the present channels, closures and forecast, own or carried over, with nothing sent again. It
  gets a later "Built" time if that changes its plan, and otherwise keeps its time. Until then, for up to
  a minute, its page and sheet answer 503 if the plan is out of date.
- A day with no forecast has no plan, unless it's carried over. Its page then says that there's none,
  and both that and its sheet have status 404.
- Today's page marks the current hour. Every page reloads itself once a minute. If the plan can't
  be read, as when the database is down, the page says so and goes on reloading. It needn't outlast
  the server: a reload that can't reach that gets the browser's own error.
- The nightly rebuild is at 22:00 UTC unless `REBUILD_HOUR` says otherwise, and is of the next UTC day.
- If the next day has no forecast, the nightly rebuild logs a warning, which names the day that it's
  carried over from, if there is one. If the server was off at its hour, it runs once at the next
  start, for the day after that start.

### Alternates
- An hour's alternate is chosen by rule 3 from the other eligible channels that are at least 50 kHz
  from its first. If there's none of those, it's chosen from all the other eligible channels.
- It's shown next to the channel: in the page's table, in its "Now" notice, and on the sheet.
- The upgrade that brought alternates adds them to the plans for today and later, which gives each a
  new "Built" time. An earlier plan says "Not recorded" in every hour, until it gets a different forecast.

### Closures
- On each day from `first_day` to `last_day`, a closure closes its channel at `start_hour` for `hours`
  hours, running on past midnight. If `last_day` is left out or null, that goes on until it's lifted,
  and replies leave it out.
- Closures may overlap, and they outlast changes to the list of channels.
- A request with the same channel, days, start hour, hours and reason as a current closure changes
  nothing. It gets 200 and that closure's reply, even at the limit or if the channel has been withdrawn.
  Its `hours_lost` has the hours that have no channel and would have one without that closure.
- Twins that an earlier version saved stay, and the oldest answers. Each is lifted by its own id.
- A closure is current if it's not lifted and covers an hour of today, even one that's over, or of a
  later day. One that's no longer current isn't listed, but can still be lifted.
- A new closure is refused with 400 for a bad field, a last day before the first, a channel that isn't
  licensed, if it wouldn't be current, or if it would make more than 200 current.
- A reason is 1 to 200 Unicode code points. It can't have a NUL, which Postgres can't store.
- Closing or lifting rebuilds the plans for today and later in which the closure covers an hour, even
  if their channels don't change. Every other plan keeps its "Built" time.
- `hours_lost` has the hours of those plans that had a channel and now have none, in time order. It
  counts each day after tomorrow to which a saved forecast will be carried over if no other arrives,
  though that day gets 404 until it's tomorrow.
- The page of a plan for today or later lists the closures that cover any of its hours, oldest first,
  each with its channel, the start of each hour that's closed on that day, and its reason as typed.

### Carrying over
- If today or tomorrow has no forecast, it's planned from that of the latest earlier day that has one,
  if that's at most three days before it. A day that's carried over doesn't count as having one.
- It's the forecast that's carried over, and the channels are chosen afresh.
- A day that was carried over keeps the plan that it ended with, its "Built" time and its "Carried over
  from" date, even if an earlier day's forecast arrives or is replaced later. Its own forecast still
  replaces it. Nothing is carried over to a day that's already past.
- Above the table, its page says "No forecast for this day. Carried over from 2027-03-01."
- Every sheet's last column, "Carried over from", has that date in each row, or is empty if the day has
  its own forecast.
- It's otherwise a plan like any other. It follows the channels that are licensed now and the closures
  of its own day, has its own "Built" time, is rebuilt at night, and counts in `hours_lost`.
- It's there as soon as midnight makes its day tomorrow, and its "Built" time may be from before that.
- Forecasts that were uploaded before the upgrade that brought this are carried over too.
