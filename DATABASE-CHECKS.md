# The checks that Postgres makes
Postgres works out each hour's channel and alternate for itself, and refuses to commit a plan that
disagrees. That checks the Stet code, so the two share nothing and have to stay apart.

Each .sql file in src/ is a migration, which can't be edited, and later ones replace parts of earlier
ones. This page says which parts are in force. Bring it up to date when you add a step to
src/database.stet.

## At each commit
| Rule | What it refuses |
|-|-|
| `plan_has_every_hour` | A plan that was written and doesn't have 24 hours |
| `plan_follows_channels` | A wrong channel or alternate in a plan that was written, or in any plan from today on if the channels or the closures changed |

These parts enforce them, and each uses those below it.

| Part | What it does | In force from | Replaced copies, to ignore |
|-|-|-|-|
| The triggers, listed below | Ask for a check after a write | | |
| `needs_check` | Notes what has to be checked, so that one check covers a run of writes | check_together.sql | plan_rules.sql |
| `check_written_plan`, `check_current_plans` | Are what the triggers run | check_together.sql | plan_rules.sql |
| `check_plans` | Tests both rules on all that was noted | check_together.sql | |
| The view `stale_hour` | Lists the saved hours that differ from what's expected | alternates.sql | plan_rules.sql, stale_hour.sql |
| The view `expected_hour` | Gives the channel and the alternate that each saved hour should have | closures.sql | alternates.sql |
| `nearest_open` | Finds the eligible channel that's nearest the target | closures.sql | `nearest` in alternates.sql, which was dropped |

| Triggers | On the table | Created in |
|-|-|-|
| `channels_changed` | `channel` | plan_rules.sql |
| `closures_changed` | `closure` | closures.sql |
| `plan_added` | `plan` | plan_rules.sql |
| `plan_moved` | `plan` | The step `check_moved_plan` in database.stet |
| `hour_added`, `hour_changed`, `hour_removed` | `plan_hour` | plan_rules.sql |

So nothing in stale_hour.sql is in force, and of plan_rules.sql only the triggers are. carried.sql and
the updates at the end of alternates.sql filled in old data once, and check nothing.

## On each row
| Constraint | What it refuses | Created in |
|-|-|-|
| `channel_is_usable` | A channel outside its hour's LUF and MUF | The step `create_plan` |
| `alternate_is_usable` | The same of an alternate | The step `add_alternate` |
| `carried_from_is_recent` | A plan that's carried over from any day but the three before it | The step `add_carried_from` |
| Keys and ranges | A repeated channel, day or hour, an hour with no plan, or a number or a last day that's out of range | The steps `create_channel` and `create_plan`, and closures.sql |

Postgres doesn't check that a carried plan is marked as one, or that it has the forecast of the day that
it names. Another program can get past the checks at commit by `truncate`, by turning them off, or by
racing with a write in a transaction that isn't serializable. Sending the channels again mends a stale
plan for today or later.

## Changing the rule of choice
Change all of these together. If the code and Postgres disagree about an hour, the request that builds
it gets 500.

1. The code, with its claims and spec functions. src/choice.stet has the target, the ties and the
   alternate's gap, and src/closure.stet has the hours that a closure covers.
2. A new step at the end of src/database.stet, which replaces `nearest_open` and `expected_hour`, starting
   from their text in closures.sql. Both have the 85 percent. `nearest_open` has the LUF, the MUF and the
   ties, and `expected_hour` has the 50 kHz and a closure's hours. If a channel may now lie outside the LUF
   and the MUF, replace the two `is_usable` constraints too.
3. In that step, rebuild the plans from today on and give them a later "Built" time, as the end of
   alternates.sql does. Mark it `block_rollback`, since Postgres would refuse an older build's plans.
4. The plain models in src/scenes/model.tests and test/largest.py, and the tests' expected plans.
   src/scenes/database_checks.tests compares Postgres's choice with the code's in every small case.
5. The sentence about the target in src/pages.stet, and README.md and NOTES.md.
