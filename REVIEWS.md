# Reviews
The owner has since decided every gap below. NOTES.md and README.md say what holds today.

## 2027-01-07, of commit cbb7fa7
**No bug found.** All of this was tried on the built server, with a real Postgres:
- 2,000 random uploads, changes of channels, closures, liftings and midnights, through two copies of
  the server, with the database in other time zones and date styles. After each, ten days' pages and
  sheets agreed with a separate model, as did each `hours_lost`.
- The nightly rebuild and its warnings, with two copies running and after a missed night.
- Upgrades from data saved by the two earlier versions, before alternates and before carrying over.
- Wrong and missing tokens, odd dates, ids and JSON, and markup and control characters in a reason.
- Up to 32 uploads at once, a kill during a rebuild, a locked table and dropped connections.
- 1,000 channels, 367 plans and the 200 nearest channels closed. A change took about 4 s, and up to
  10 s amid constant uploads. Readers got their page within a second throughout.

The pages were read as HTML, with no browser.

### For the owner to decide
These follow README.md, NOTES.md or a ticket, but could hurt someone. T is today, and the worst is first.
1. **An old copy that's left running during the upgrade can lose a forecast.** With T carried over from
   T-1, T's forecast was uploaded through the old copy, and got 204. The new copy showed it as
   "Carried over from" T-1, and T-1's next upload overwrote it. README.md says to stop the old copy
   first, but nothing enforces that.
2. **A closure can empty the day after tomorrow with no warning.** With only T's forecast (LUF 7110, MUF
   9000) and one channel in that range, closing it for all of T+2 gave an empty `hours_lost`. After
   midnight, T+2 was carried over with "No eligible channel". Only plans that are shown are counted.
3. **A closure that's sent twice has to be lifted twice,** even with the same `Idempotency-Key`. After
   a retry, lifting the id in the reply gave 204, and the channel stayed closed.
4. **The record of a past day can vanish or change.** A day on which the net used a carried plan gets
   404 from midnight. Sending yesterday's forecast again after withdrawing 7120 changed its sheet from
   7120 to 7100, with only a new "Built" time to show for it.
5. **Changes can be refused under load.** Of 12 year-long closures, sent six at a time amid four streams
   of uploads, three got 503 and saved nothing. The coordinator has to send those again.

## 2027-01-07, a second review, of commit 5a4641c
**No bug found.** This looked where the first didn't, on the built server with Postgres 15:
- Uploads, changes of channels and closures that were held up across midnight, racing with later ones.
- The nightly rebuild after `REBUILD_HOUR` is changed, at hours 0 and 23, and after the clock jumps a
  year ahead and back.
- A lost reply to each kind of commit, and 700 readers at once while the database was silent or down.
  Each reader got a page that reloads.
- A backup and a restore, four first starts at once, and four changes of channels or liftings at once.
- Ten years of past plans, which slowed nothing. A year with every eligible channel but one closed took
  up to 5 s a change, 6 s amid 64 readers and 10 s amid uploads, and none was refused.
- A proxy's headers, `HOSTS`, odd tokens and settings, a stranger's guesses, and 700 stalled connections.
- Misspelled and repeated fields, bodies that were cut short or sent twice over, and years 1 and 9999.

The clock was moved by overriding `now()` in the database. There was no browser, and no Postgres 14.

### For the owner to decide
These add to the five above, and the worst is first. The channels are 3600, 5357, 7100, 7120 and 10130,
and T's forecast has LUF 3000 and MUF 9000.
1. **If the database's clock is set back over midnight, today's plan can name a withdrawn or closed
   channel.** With the clock an hour fast, at 00:05 on T+1, 7120 was withdrawn and 5357 closed from T.
   Once the clock was put right, to 23:05 on T, the front page said "Now … 7120 kHz. Alternate: 5357
   kHz", with no warning, where 7100 and 3600 were right. That goes against rules 2 and 7 in NOTES.md.
   It isn't counted as a bug only because it takes a wrong clock, but no page says that the clock has
   to be right. Sending the channels again mends it.
2. **A change rewrites the hours of today that are already over, and that becomes the day's record.**
   After 7120 was withdrawn at 23:50, the past day's sheet gave 7100 for 03:00, when the net had been
   sent to 7120. Lifting a closure of 01:00 to 05:00 at 09:00 left a record that names the closed
   channel for 03:00.
3. **An upload that leaves the net with no channel gives no warning.** A forecast in megahertz (LUF 3,
   MUF 9) got 204, and replaced a good carried plan with "No eligible channel", today and tomorrow. The
   nightly log said only that it was carried over. A forecast can be replaced, but not taken back.
4. **A 503 doesn't always mean that nothing was saved.** When the database's reply to a commit was lost,
   a closure got 503 and was saved. The reply does say to check first, but README.md mentions only the
   503 that saves nothing. A script that retries every 503 would make the closure twice (3 in the first
   review).
