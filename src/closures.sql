-- Adds closures, and has the database's check of the plans obey them. This is a migration, so change
-- it by a new step in database.stet.

-- Lifting a closure deletes its row, and the sequence never gives its id out again.
create table closure (
  id bigint generated always as identity primary key,
  channel_khz integer not null,
  first_day date not null,
  last_day date check (last_day >= first_day),
  start_hour integer not null check (start_hour between 0 and 23),
  hours integer not null check (hours between 1 and 24),
  reason text not null);

-- Closures that have run out are kept, for a past day's forecast, so a search has to pass them by.
create index closure_by_end on closure (coalesce(last_day, 'infinity'));

-- Replaces `nearest` in alternates.sql, and steps past the closed channels on each side.
create function nearest_open(
  channels int[], closed int[], luf_khz int, muf_khz int, up_to int, down_to int
) returns int language plpgsql immutable strict as $$
declare
  target_khz int := muf_khz * 85 / 100;
  low int := width_bucket(up_to, channels);
  high int := width_bucket(greatest(luf_khz, down_to) - 1, channels) + 1;
  below int;
  above int;
begin
  while channels[low] = any(closed) loop low := low - 1; end loop;
  while channels[high] = any(closed) loop high := high + 1; end loop;
  if channels[low] >= luf_khz then below := channels[low]; end if;
  if channels[high] <= muf_khz then above := channels[high]; end if;
  return case when below is null or above - target_khz < target_khz - below then above else below end;
end $$;

-- `offset 0` has Postgres find an hour's closures once, and not at each use.
create or replace view expected_hour as
  with licensed as materialized (select array(select khz from channel order by khz) as channels)
  select day, hour, channel_khz, alternate_khz, first_khz, coalesce(
    nearest_open(channels, closed, luf_khz, muf_khz, first_khz - 50, first_khz + 50),
    nearest_open(channels, closed, luf_khz, muf_khz, first_khz - 1, first_khz + 1)
  ) as second_khz
  from licensed, plan_hour,
    lateral (
      select array(
        select closure.channel_khz from closure
        where coalesce(last_day, 'infinity') >= day - 1
          and (hour + 24 - start_hour) % 24 < hours
          and day - (hour < start_hour)::int between first_day and coalesce(last_day, 'infinity')
      ) as closed offset 0
    ) closures,
    nearest_open(channels, closed, luf_khz, muf_khz, muf_khz * 85 / 100, muf_khz * 85 / 100) first_khz;

drop function nearest;

-- A closure changes which channels can be used, so it's checked as a change of channels is.
create constraint trigger closures_changed after insert or update or delete on closure
  initially deferred for each row when (needs_check('channels'))
  execute function check_current_plans();
