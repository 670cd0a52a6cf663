# Net Channel Hour Plan

An HTTP service on Postgres that picks a shortwave channel for each hour of an emergency net's day:
the licensed channel nearest 85 percent of the path's maximum usable frequency (MUF), among those
from its lowest usable frequency (LUF) up to the MUF. Each hour also has an alternate, for when its
channel is jammed, and the coordinator can close a channel for some hours of each day. Members read
the plan as a web page, and net control prints it as a CSV sheet. Frequencies are whole kilohertz, and
days and hours are UTC.

A day's plan is built when its forecast is uploaded, and again when the channels change or a closure
of any of its hours is made or lifted. The next day's is also rebuilt every night. NOTES.md has the
finer rules.

A forecast whose highest MUF of the day is from 1 to 99 is taken to be in megahertz. It's refused with
400, and changes nothing. A MUF of 0 all day is a blackout, and is accepted.

If today or tomorrow has no forecast, the latest one from the three days before it is carried over, and
the page and the sheet say from which day. It's planned with the channels that are licensed now, and
the later day's closures.

A past day keeps the plan that it ended with, even one that was carried over, until it gets a different
forecast of its own. Today is by the database's clock. If that's set back, however far, each day that
stops being past is rewritten from the present channels, closures and forecast, with nothing sent again,
and its old sheet is then lost. Its page and sheet may answer 503 for up to a minute first.

## Running it
It needs Postgres 14 or later. This builds it, and serves it at http://127.0.0.1:8080 on a
development database, or on the one that `DATABASE_URL` names:

    export COORDINATOR_TOKEN=$(openssl rand -hex 16) STATION_TOKEN=$(openssl rand -hex 16)
    stet build
    kit/bin/with-database tmp/main &

Once it prints `ready`, enter the channels, upload a forecast for today, and read the plan:

    today=$(date -u +%F)
    hours=$(seq -s, -f '{"hour": %g, "luf_khz": 3000, "muf_khz": 9000}' 0 23)
    curl -X PUT 127.0.0.1:8080/channels -H "Authorization: Bearer $COORDINATOR_TOKEN" \
      --json '{"channels_khz": [3600, 5357, 7100, 10130]}'
    curl -X PUT 127.0.0.1:8080/forecasts/$today -H "Authorization: Bearer $STATION_TOKEN" \
      --json "{\"hours\": [$hours]}"
    curl 127.0.0.1:8080/plans/$today/sheet.csv

This closes 7100 kHz from 22:00 to 02:00 each night until it's lifted, or up to a `last_day` if you
add one. The reply has the closure's `id`, and the `hours_lost` that it leaves with no channel. A 503
may come after a change was saved, so it's safe to send a closure again: one that's already current gets
200 in place of 201, and changes nothing.

    curl 127.0.0.1:8080/closures -H "Authorization: Bearer $COORDINATOR_TOKEN" --json \
      '{"channel_khz": 7100, "first_day": "'$today'", "start_hour": 22, "hours": 4, "reason": "Broadcaster"}'

| Route | Who | What it does |
|-|-|-|
| `GET /` | Anyone | Today's plan, as a web page |
| `GET /plans/DAY` | Anyone | The page for a day, such as 2027-03-01 |
| `GET /plans/DAY/sheet.csv` | Anyone | The same plan as a CSV sheet |
| `GET /channels` | Anyone | Lists the licensed channels |
| `PUT /channels` | The coordinator | Replaces the whole list |
| `GET /closures` | Anyone | Lists the current closures, oldest first |
| `POST /closures` | The coordinator | Closes a channel for some hours of each day |
| `DELETE /closures/ID` | The coordinator | Lifts a closure |
| `PUT /forecasts/DAY` | The station | Replaces the day's 24 predictions |
| `GET /healthz` | Anyone | Says whether the server is up. It doesn't check the database |

| Setting | Meaning |
|-|-|
| `COORDINATOR_TOKEN`, `STATION_TOKEN` | Two different secrets, both required. One under 16 bytes gets a warning |
| `DATABASE_URL` | The Postgres database. The server creates its own tables |
| `REBUILD_HOUR` | The UTC hour of the nightly rebuild, 22 by default |
| `HOST`, `PORT` | Where to listen, 127.0.0.1 and 8080 by default |
| `HOSTS` | The domain names that it answers to |

It speaks plain HTTP, so put it behind a proxy with TLS before the tokens cross a network.

The first start of this version carries over the forecasts that are already saved, adds alternates to
the plans for today and later if they have none, and mends any of those plans that's out of date. Stop
any earlier version before an upgrade. It won't start on that database again.

## What's proved, and what's tested
**Proved of planning,** for any channels, closures and forecast that the code is given:
- The target is 85 percent of the MUF, rounded down.
- A chosen channel, first or alternate, is on the list, isn't closed in its hour, and is never below
  that hour's LUF or above its MUF.
- No eligible channel is nearer the target than the first, and a tie goes to the lower frequency.
- The alternate is never the first channel. It's the best, by the same rule, of the eligible ones at
  least 50 kHz from the first, or of all the other eligible ones if there's none of those.
- An hour has no channel only if none is eligible, and no alternate only if fewer than two are.
- On each of its days, a closure covers its number of hours from its start, past midnight too, and no
  others. It's current if one of those hours is today or later, and only then.
- A closure makes no difference to the plan of a day in which it covers no hour.
- The check on a forecast's hours passes if it has each of the 24 once, and only then.
- A plan has each of the 24 hours once, and each is planned by its own prediction.
- A forecast is carried over to each of the next three days that hasn't passed, stopping at the first
  that has its own. Finding which days have their own is only tested, and so is hiding a carried plan
  until it's tomorrow's.
- The check for megahertz refuses a forecast if its highest MUF is from 1 to 99, and only then.

**Proved of saving,** for every route and job, including any that's added later:
- Apart from migrations, the app writes its tables in just five places: where it replaces the
  channels, adds a closure, lifts one, saves plans, and records the first day that has had every change.
- Saving a forecast plans just its own day and the days that it's carried over to, all from that
  forecast. It leaves out its own day if that's found to be past and to have this forecast already.
  Finding that is only tested.
- A change of channels only succeeds if it rebuilds the plans for today and later, each from the saved
  channels and that plan's saved forecast.
- Closing or lifting only succeeds if it rebuilds, in the same way, just those of them in which the
  closure covers an hour.
- A closure is only saved if it's current, its channel is licensed, and the count of current closures is
  under 200, and none of them is the same as it. Finding the current ones is only tested.
- A new closure's rebuild reports every hour that had a channel and now has none.
- The 24 hours that are sent to the database for a day are its plan, under the saved closures.

**Proved of a clock that's set back:** each of the four routes that write first rebuilds the plans that
are found to be out of date, and a day that may have missed a change is only shown if it's found to be
right. Finding which plans are out of date is only tested.

These proofs stop at the database. They take on trust that it returns the right channels, closures,
forecasts and date, and that each write changes the right rows. They don't cover a plan's "Carried over
from" date or its "Built" time, or what the page and the sheet show. All of that is checked by Postgres
or only tested, as listed below.

**Proved of access:** the check for a coordinator admits the caller who signed in as the coordinator
and nobody else, and likewise for the station. Telling who a token belongs to is only tested.

**Checked at run time.** A request's numbers, hours and units are checked as it's read. Postgres refuses to
commit any of these, whether it comes from the server or from another program:
- A channel or an alternate outside its hour's LUF and MUF.
- A plan that's marked as carried over from any day but the three before it.
- A plan that lacks an hour, or has one twice.
- A write to a plan's hours that leaves the wrong channel or alternate for their LUF and MUF, given the
  saved channels and closures.
- A change of channels or closures that leaves today's plan, or a later one, wrong in that way.

Editing the database by hand isn't supported. Another program can get past the last three by
`truncate`, by turning the checks off, or by racing with a write in a transaction that isn't
serializable. Sending the channels again mends a stale plan for today or later.

Postgres doesn't check that a carried plan is marked as one, or that it has the forecast of the day that
it names. Those are only tested.

**Only tested:**
- What's saved is the list, the forecast or the closure that was sent, and a forecast is saved for the
  day that was named. Valid requests are accepted, up to the ends of each range.
- A build finds every closure of its days, and none that's lifted, so lifting one puts the plans back.
- The list of current closures, their ids, and the `hours_lost` in a reply.
- A closure that's sent again, even several times at once, gets the oldest match's id, and changes nothing.
- An upload finds the later days that have their own forecasts, so that none of them shows another's.
- A plan that's carried over has the earlier day's forecast, and isn't shown until it's tomorrow's. It
  always says so, with the right day, on the page and the sheet.
- The upgrade gives alternates to today's and later plans, and "Not recorded" to past ones. It carries
  over the forecasts that are already saved.
- What's saved stays right when writes race or the server crashes, and a reader gets one whole plan.
- A change of channels or closures gets through while the station uploads, even with a year of plans
  in a distant database. Several changes at once amid constant uploads can still get a 503, which saves
  nothing. At the largest size a change takes about 1 s. It takes about 3 s if the 200 channels nearest
  the target are closed all year, and then even one change may lose to constant uploads.
- A past day's sheet, own or carried over, only changes for a different forecast of its own. A day becomes
  past at midnight UTC.
- After the clock is set back, each day that stops being past is right within a minute, with nobody
  asking, and keeps its "Built" time unless its plan changes.
- The page and the sheet show the saved plan, and the page lists its closures, with each reason as
  text. Today's page marks the current hour, and each page asks the browser to reload it once a
  minute, even while the database is down. The tests read the HTML, and don't run a browser.
- Each build of a day shows a later time than the last.
- The nightly rebuild, and its warning.
- Only the coordinator and the station can write, and each only its own data. No reply or log line
  has a token in it.
- Postgres's checks refuse bad plans, and agree with the proved choice of channel and alternate.
