# Notes

## Open questions about the spec
- **Which clock?** The spec names no time zone. Days and hours are UTC, as is usual in radio logs and
  forecasts, so every day has 24 hours.
- **Does a change wait for the night?** The spec only says that the next day's plan is rebuilt every
  night. Waiting would leave members on a channel that's no longer licensed, or that a corrected
  forecast rules out, so an upload or a change of channels takes effect at once. A sheet that was
  printed before it is then out of date. The nightly rebuild still runs, and normally confirms
  the plan that's there.
- **When is night?** The spec names no region. The rebuild is at 22:00 UTC unless `REBUILD_HOUR` says
  otherwise, and "the next day" is the next UTC day.
- **Who may read a plan?** The spec gives members no accounts, so anyone who can reach the service may.
- **Should a past day's sheet carry a warning?** It can name a channel that has since been withdrawn.
  Its page says so, but the sheet only gives the day. A warning would need a row or a column of its own.
- **Should an open page outlast the server?** A reload that can't reach the server gets the browser's
  or the proxy's error page, and may not try again. Keeping the last plan on screen would take a
  script, and could show a plan that's out of date.
- **Will anyone edit the database by hand?** It's assumed that they won't. Postgres refuses most bad
  edits, but those that README.md lists can leave members on an unlicensed channel with no warning.
  The alternative is to refuse `truncate`, and every write that isn't serializable.

## Rules that must always hold
1. I'm never sent to a channel below the hour's lowest usable frequency (LUF), or above its maximum
   usable frequency (MUF).
2. No plan for today or a later day sends me to a channel that we aren't licensed for.
3. I get the eligible channel nearest 85 percent of the MUF, rounded down, and the lower of two that
   are equally near.
4. An hour says that it has no channel when none is eligible, and only then.
5. The page and net control's sheet show the same plan: all 24 hours of that day's latest forecast.
6. Only the coordinator changes the channels, and only the forecasting station uploads forecasts.

## Other rules
- A channel is 1 to 1,000,000 kHz, and a LUF or a MUF is 0 to 1,000,000 kHz. The net may have up to
  1,000 channels, or none. One that's listed twice counts once.
- A forecast whose LUF is above its MUF is a blackout and not a mistake. That hour has no channel.
- A forecast that lacks an hour or repeats one is refused whole, and the earlier one stays.
- A forecast may be for a past day, or for one up to 366 days ahead. Either is planned with the
  channels that are licensed when it's uploaded.
- A change of channels rebuilds today's plan and every later one. A past day keeps the plan it had, and
  its page warns that the day has passed.
- The page and the sheet give the time of the plan's build, to the second. Each build of a day shows a
  later time than the one before, so a burst of builds runs ahead of the clock, by up to a second each.
- A day with no forecast has no plan. Its page says so, and both that and its sheet have status 404.
- Today's page marks the current hour. Every page reloads itself once a minute. If the plan can't
  be read, as when the database is down, the page says so and goes on reloading.
- If the next day has no forecast, the nightly rebuild logs a warning. If the server was off at its
  hour, it runs once at the next start, for the day after that start.
