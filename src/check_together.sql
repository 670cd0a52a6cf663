-- Replaces the functions in plan_rules.sql, which checked each plan up to three times in one change
-- of channels. This is a migration, so change it by a new step in database.stet.

-- Adds a day, or 'channels', to what has to be checked. Only the first of them queues a check, which
-- covers them all. A check clears the setting, so a write after it queues another.
create or replace function needs_check(subject text) returns boolean language plpgsql as $$
declare
  queued text := coalesce(current_setting('plan_rules.queued', true), '');
begin
  if strpos(',' || queued || ',', ',' || subject || ',') = 0 then
    perform set_config('plan_rules.queued', concat_ws(',', nullif(queued, ''), subject), true);
  end if;
  return queued = '';
end $$;

-- Checks the given days, and all that's queued.
create function check_plans(days date[]) returns void language plpgsql set jit = off as $$
declare
  queued text[] := string_to_array(current_setting('plan_rules.queued', true), ',');
begin
  perform set_config('plan_rules.queued', '', true);
  days := days || array_remove(queued, 'channels')::date[];

  -- The key and the check on `hour` make 24 rows one for each hour.
  if exists (
    select from plan where day = any(days)
      and (select count(*) from plan_hour where day = plan.day) <> 24
  ) then
    raise sqlstate '23R01' using constraint = 'plan_has_every_hour',
      message = 'a plan does not have all 24 hours';
  end if;

  if 'channels' = any(queued) then
    days := days || array(select day from plan where day >= (now() at time zone 'UTC')::date);
  end if;
  if exists (select from stale_hour where day = any(days)) then
    raise sqlstate '23R01' using constraint = 'plan_follows_channels',
      message = 'a plan is not the one that the channels and its forecast give';
  end if;
end $$;

create or replace function check_current_plans() returns trigger language plpgsql as $$
begin
  perform check_plans('{}');
  return null;
end $$;

create or replace function check_written_plan() returns trigger language plpgsql as $$
begin
  perform check_plans(array[old.day, new.day]);
  return null;
end $$;
