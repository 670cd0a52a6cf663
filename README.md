# Net Channel Hour Plan

This service tells the members of an emergency radio net which shortwave channel to use in each hour of
the day. The net's coordinator enters the licensed channels, and a forecasting station uploads each
day's predictions of the lowest usable frequency (LUF) and the maximum usable frequency (MUF). For each
hour, the service picks the channel nearest 85 percent of the MUF, among those from the LUF up to the
MUF, and an alternate for when that one is jammed. Members read the plan as a web page, and net control
prints it as a CSV sheet. Frequencies are whole kilohertz, and days and hours are UTC.

The coordinator can also close a channel for some hours of each day, which keeps it out of those hours'
plans. If today or tomorrow has no forecast, it's planned from that of the latest earlier day that has
one, up to three days before it. This is called carrying over. NOTES.md has the finer rules.

## Making a plan
You need Stet, Postgres 14 or later, and curl 7.82 or later. In the project's folder, this builds the
server and starts it on a development database, or on the one that `DATABASE_URL` names:

    export COORDINATOR_TOKEN=$(openssl rand -hex 16) STATION_TOKEN=$(openssl rand -hex 16)
    stet build
    kit/bin/with-database tmp/main &

Once it prints `ready`, enter the channels, upload a forecast for today, and read the top of the sheet:

    today=$(date -u +%F)
    hours=$(seq -s, -f '{"hour": %g, "luf_khz": 3000, "muf_khz": 9000}' 0 23)
    curl -X PUT 127.0.0.1:8080/channels -H "Authorization: Bearer $COORDINATOR_TOKEN" \
      --json '{"channels_khz": [3600, 5357, 7100, 10130]}' -w '\n'
    curl -X PUT 127.0.0.1:8080/forecasts/$today -H "Authorization: Bearer $STATION_TOKEN" \
      --json "{\"hours\": [$hours]}"
    curl -s 127.0.0.1:8080/plans/$today/sheet.csv | head -3

That prints the following, with your own date and time. The same plan is at http://127.0.0.1:8080.

    {"channels_khz":[3600,5357,7100,10130]}
    Day,Hour (UTC),Channel (kHz),Alternate (kHz),LUF (kHz),Target (kHz),MUF (kHz),Built (UTC),Carried over from
    2027-03-01,00:00,7100,5357,3000,7650,9000,2027-03-01 09:00:00,
    2027-03-01,01:00,7100,5357,3000,7650,9000,2027-03-01 09:00:00,

This closes 7100 kHz from 22:00 to 02:00 each night until it's lifted, or up to a `last_day` if you
add one:

    curl 127.0.0.1:8080/closures -H "Authorization: Bearer $COORDINATOR_TOKEN" --json \
      '{"channel_khz": 7100, "first_day": "'$today'", "start_hour": 22, "hours": 4, "reason": "Broadcaster"}'

The reply has the closure's `id`, and the `hours_lost` that it leaves with no channel. A 503 may come
after a change was saved, so it's safe to send a closure again. One that's already current gets 200 in
place of 201, and changes nothing.

| Route | Who | What it does |
|-|-|-|
| `GET /` | Anyone | Shows today's plan as a web page |
| `GET /plans/DAY` | Anyone | Shows the page for a day, such as 2027-03-01 |
| `GET /plans/DAY/sheet.csv` | Anyone | Downloads the same plan as a CSV sheet |
| `GET /channels` | Anyone | Lists the licensed channels |
| `PUT /channels` | The coordinator | Replaces the whole list |
| `GET /closures` | Anyone | Lists the current closures, oldest first |
| `POST /closures` | The coordinator | Closes a channel for some hours of each day |
| `DELETE /closures/ID` | The coordinator | Lifts a closure |
| `PUT /forecasts/DAY` | The station | Replaces the day's 24 predictions |
| `GET /healthz` | Anyone | Says whether the server is up. It doesn't check the database |

## Running it for a net
| Setting | Meaning |
|-|-|
| `COORDINATOR_TOKEN`, `STATION_TOKEN` | Two different secrets, both required. One under 16 bytes gets a warning |
| `DATABASE_URL` | The Postgres database. The server creates its own tables |
| `REBUILD_HOUR` | The UTC hour at which the next day's plan is rebuilt each night, 22 by default |
| `HOST`, `PORT` | Where to listen, 127.0.0.1 and 8080 by default |
| `HOSTS` | The domain names that it answers to |

A bad or missing setting stops the server with status 2, before it changes the database. It speaks plain
HTTP, so put it behind a proxy with TLS before the tokens cross a network. Editing the database by hand
isn't supported.

Keep the database's clock right, because that decides which day is today. If it's set back, however far,
each day that stops being past is rewritten from the present channels, closures and forecast, with
nothing sent again, and its old sheet is then lost. Until that's done, for up to a minute, the page and
the sheet of a day that's out of date answer 503.

Stop the old server before you upgrade, and don't count on going back to it, since it may refuse the
upgraded database. The new one brings the plans for today and later up to its own rules, with alternates
and with the saved forecasts carried over, and gives each that changes a new "Built" time.

At the largest size that's allowed, a change of channels or closures takes about 1 s, or about 3 s if
the 200 channels nearest the target are closed all year. Such a slow change, or several at once, can lose
to constant uploads. It then gets a 503 and saves nothing.

## What's proved, and what's only tested
`stet prove --thorough` checks the proofs, and `stet test --thorough --scripts` runs the tests.

**The planning is proved,** for any channels, closures and forecast. Each of the 24 hours is planned
once, by its own prediction. It gets the licensed, open and usable channel nearest the target, or the
lower of two, and has none only if there's none. Its alternate is the best of the others, at least 50 kHz
away if it can be. A closure covers just the hours that it says, and makes no difference to any other
day. A forecast is carried over to just the days that it should be, given which have their own. The
checks on a forecast refuse just one that lacks an hour, repeats one or seems to be in megahertz.

**It's proved that the plans follow each change.** An upload, a change of channels, a new closure or a
lifting only succeeds if it builds the plans that it reaches, from the saved channels and closures, and
no route or job can save around that. Each first mends the plans that are found to be out of date after
the clock was set back, and a reader isn't shown one of those. An upload marks just the later days as
carried over. The rebuild after a change of channels or closures, or at night, keeps each plan's
predictions and the day that they came from, and finds every hour that loses its channel. A closure is
only saved if it's current, its channel is licensed, and the current ones that were found are fewer than
200 and don't include it.

**The checks of who may write are proved** to admit just the caller who signed in as the coordinator, or
as the station.

**The rest is only tested.** The proofs stop at the database, so they trust each statement to read or
write the right rows. Nor do they cover finding which plans are out of date, noticing that a past day's
forecast was sent again, hiding a carried plan until it's tomorrow's, the "Built" time, what a page, a
sheet or a reply shows, telling whose a token is, the nightly job's timing, or upgrades. Tests run the
real server on Postgres for these, against a plain model and with races, crashes and a clock that jumps.
They read the pages' HTML, and don't run a browser.

Postgres also checks each commit as it happens, by its own copy of the rule of choice. It refuses a
plan that lacks an hour or has the wrong channel or alternate. DATABASE-CHECKS.md lists those checks.
