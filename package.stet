stet 55 sha384:26ddffcae810c9e652173bd82c143449b901fbec22662ef3d37be99e9c436ea6b13803723d2f2c6d0cbd96cded67af8a

// All that this program may access.
limits src/main.stet
  may listen on ($HOST or 127.0.0.1):($PORT or 8080)
  may connect to $DATABASE_URL

  // One file says which rows a statement can reach. Plain SQL can reach any.
  only src/access may use server/tables
  only src/saved_plans may use src/access.plans, src/access.plan_hours, src/access.freshness
  nobody may use db.unchecked

  // A reader goes through shown_plans, which holds back a plan that's hidden or out of date.
  only src/forecasts, src/outdated_plans, src/plans, src/shown_plans may use src/saved_plans.between
  only src/plans may use src/saved_plans.from_today, src/saved_plans.current_between
