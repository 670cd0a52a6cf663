# Reviews

## 2027-01-07, of commit cbb7fa7
**No bug found.** All of this was tried on the built server, with a real Postgres:
- 2,000 random uploads, changes of channels, closures, liftings and midnights, through two copies of
  the server, with the database in other time zones and date styles. After each, ten days' pages and
  sheets agreed with a separate model, as did each `hours_lost`.
- The nightly rebuild and its warnings, with two copies running and after a missed night.
- Upgrades from data saved by the two earlier versions, before alternates and before carrying over.
- Wrong and missing tokens, odd dates, ids and JSON, and markup and control characters in a reason.
- Up to 32 uploads at once, a kill during a rebuild, a locked table and dropped connections.
- 1,000 channels, 367 plans and the 200 nearest channels closed. A change took about 4 s, and up to
  10 s amid constant uploads. Readers got their page within a second throughout.

The pages were read as HTML, with no browser.

### For the owner to decide
These follow README.md, NOTES.md or a ticket, but could hurt someone. T is today, and the worst is first.
1. **An old copy that's left running during the upgrade can lose a forecast.** With T carried over from
   T-1, T's forecast was uploaded through the old copy, and got 204. The new copy showed it as
   "Carried over from" T-1, and T-1's next upload overwrote it. README.md says to stop the old copy
   first, but nothing enforces that.
2. **A closure can empty the day after tomorrow with no warning.** With only T's forecast (LUF 7110, MUF
   9000) and one channel in that range, closing it for all of T+2 gave an empty `hours_lost`. After
   midnight, T+2 was carried over with "No eligible channel". Only plans that are shown are counted.
3. **A closure that's sent twice has to be lifted twice,** even with the same `Idempotency-Key`. After
   a retry, lifting the id in the reply gave 204, and the channel stayed closed.
4. **The record of a past day can vanish or change.** A day on which the net used a carried plan gets
   404 from midnight. Sending yesterday's forecast again after withdrawing 7120 changed its sheet from
   7120 to 7100, with only a new "Built" time to show for it.
5. **Changes can be refused under load.** Of 12 year-long closures, sent six at a time amid four streams
   of uploads, three got 503 and saved nothing. The coordinator has to send those again.
