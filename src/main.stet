// Serves a radio net's hourly channel plan. Any number of copies can share the database.
// NOTES.md lists the rules that must always hold.

import cores
import settings
import time { Hour }
import server/config
import server/db { Db }
import server/http
import ./access
import ./channels
import ./clock_watch
import ./closures
import ./database
import ./forecasts
import ./nightly
import ./outdated_plans
import ./pages
import ./plans
import ./saved_channels
import ./saved_closures
import ./saved_plans
import ./sheet

// The claims of these functions keep the plans in step with the channels and the closures, and no
// route or job can go around them.
claim never uses Db.write except [
  saved_channels.replace,
  saved_closures.insert,
  saved_closures.delete,
  saved_plans.save,
  saved_plans.mark_up_to_date,
]

claim never uses access.channels_to_change except [saved_channels.replace]
claim never uses saved_channels.replace except [channels.replace_channels]
claim never uses access.closures_to_change except [saved_closures.insert, saved_closures.delete]
claim never uses saved_closures.insert except [closures.close]
claim never uses saved_closures.delete except [closures.lift]

claim never uses saved_plans.mark_up_to_date except [outdated_plans.catch_up]
claim never uses saved_plans.save except [plans.build]

claim never uses plans.build except [
  outdated_plans.catch_up,
  forecasts.save_forecast,
  plans.rebuild,
]

fn add_routes(edit router: http.Router<Text>, rebuild_hour: Hour) {
  // Every write is safe to repeat without a key.
  router.ignore_idempotency_keys()

  channels.add_routes(edit router)
  closures.add_routes(edit router)
  forecasts.add_routes(edit router)
  pages.add_routes(edit router)
  sheet.add_routes(edit router)
  router.background(() => nightly.run(rebuild_hour))
  router.background(clock_watch.run)
  router.health("/healthz", () => true)
}

// HOSTS lists the names that the server answers to, and DATABASE_URL names the database.
fn main() {
  host = settings.host("HOST") else "127.0.0.1"
  port = settings.port("PORT") else 8080
  tokens = access.read_tokens()
  rebuild_hour = nightly.read_hour()
  http_config = http.Config { max_body: 65_536 }

  // Check the settings first, since a migration can't be undone.
  http_config.validate(host)

  // Transactions behave as if they ran one at a time, across all copies of the server. That
  // keeps an upload from planning with a channel that's being withdrawn at the same moment.
  var opened = db.open_from_settings(db.all_serializable())
  opened.migrate<database.Migrations>()

  cores.each(config.core_count(port), _ => {
    with Db = opened {
      http.serve(
        host,
        port,
        http_config,
        request => access.sign_in(request, tokens),
        pages.show_error,
        router => add_routes(edit router, rebuild_hour),
      )
    }
  })
}
