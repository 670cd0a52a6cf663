-- The rules that tie saved plans to the channels, which Postgres checks as a transaction commits.
-- This is a migration, so change it by a new step in database.stet.
--
-- These aren't db_rules, which check a row at a time and have every writer take turns. That made
-- the largest change of channels ten times as slow. These take no locks, and rely on the server's
-- transactions being serializable. They fail with db_rules' code, 23R01, so that a route which
-- breaks one answers 500 and logs the rule's name.

-- The saved hours whose channel isn't the one that the licensed channels now give. The winner is
-- the closest eligible channel on one side of the target or the other, so two lookups find it.
create view stale_hour as
  select day, hour
  from plan_hour, lateral (select muf_khz * 85 / 100 as target_khz) target
  where channel_khz is distinct from (
    select khz from (
      (select khz from channel
        where khz between luf_khz and target_khz order by khz desc limit 1)
      union all
      (select khz from channel
        where khz between greatest(luf_khz, target_khz) and muf_khz order by khz limit 1)
    ) closest
    order by abs(khz - target_khz), khz limit 1);

-- Postgres only defers a trigger that runs for each row. This queues one check for a run of writes
-- to the same subject. A check clears the setting, so a write after it queues another.
create function needs_check(subject text) returns boolean language plpgsql as $$
begin
  if current_setting('plan_rules.queued', true) = subject then return false; end if;
  perform set_config('plan_rules.queued', subject, true);
  return true;
end $$;

-- After a change of channels, today's plan and every later one follow the new list.
create function check_current_plans() returns trigger language plpgsql set jit = off as $$
begin
  perform set_config('plan_rules.queued', '', true);
  if exists (select from stale_hour where day >= (now() at time zone 'UTC')::date) then
    raise sqlstate '23R01' using constraint = 'plan_follows_channels',
      message = 'the channels changed, and a plan for today or later was not rebuilt';
  end if;
  return null;
end $$;

create constraint trigger channels_changed after insert or update or delete on channel
  initially deferred for each row when (needs_check('channels'))
  execute function check_current_plans();

-- A plan that's written has all of its hours, and follows the channels. The key and the check on
-- `hour` make 24 rows one for each hour.
create function check_written_plan() returns trigger language plpgsql as $$
begin
  perform set_config('plan_rules.queued', '', true);
  if exists (
    select from plan where day in (old.day, new.day)
      and (select count(*) from plan_hour where day = plan.day) <> 24
  ) then
    raise sqlstate '23R01' using constraint = 'plan_has_every_hour',
      message = 'a plan does not have all 24 hours';
  end if;
  if exists (select from stale_hour where day = coalesce(new.day, old.day)) then
    raise sqlstate '23R01' using constraint = 'plan_follows_channels',
      message = 'a plan is not the one that the channels and its forecast give';
  end if;
  return null;
end $$;

create constraint trigger plan_added after insert on plan
  initially deferred for each row when (needs_check(new.day::text))
  execute function check_written_plan();
create constraint trigger hour_added after insert on plan_hour
  initially deferred for each row when (needs_check(new.day::text))
  execute function check_written_plan();
create constraint trigger hour_removed after delete on plan_hour
  initially deferred for each row when (needs_check(old.day::text))
  execute function check_written_plan();
create constraint trigger hour_changed after update on plan_hour
  initially deferred for each row execute function check_written_plan();
