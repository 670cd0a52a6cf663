-- Has the database check each hour's alternate, and adds them to the plans for today and later. This
-- is a migration, so change it by a new step in database.stet.

-- Of the highest channel up to `up_to` and the lowest one down to `down_to`, returns the usable one
-- that's nearer the target. width_bucket(x, channels) counts the channels that are at most x.
create function nearest(channels int[], luf_khz int, muf_khz int, up_to int, down_to int)
  returns int language plpgsql immutable strict as $$
declare
  target_khz int := muf_khz * 85 / 100;
  below int := channels[width_bucket(up_to, channels)];
  above int := channels[width_bucket(greatest(luf_khz, down_to) - 1, channels) + 1];
begin
  if below < luf_khz then below := null; end if;
  if above > muf_khz then above := null; end if;
  return case when below is null or above - target_khz < target_khz - below then above else below end;
end $$;

-- Each saved hour, with the channel and the alternate that it should have. No eligible channel lies
-- between the first and the target, so the alternate is the closest on one side of the first.
create view expected_hour as
  with licensed as materialized (select array(select khz from channel order by khz) as channels)
  select day, hour, channel_khz, alternate_khz, first_khz, coalesce(
    nearest(channels, luf_khz, muf_khz, first_khz - 50, first_khz + 50),
    nearest(channels, luf_khz, muf_khz, first_khz - 1, first_khz + 1)
  ) as second_khz
  from licensed, plan_hour,
    nearest(channels, luf_khz, muf_khz, muf_khz * 85 / 100, muf_khz * 85 / 100) first_khz;

create or replace view stale_hour as
  select day, hour from expected_hour
  where (channel_khz, alternate_khz) is distinct from (first_khz, second_khz);

update plan set has_alternates = false where day < (now() at time zone 'UTC')::date;
update plan set built_at = greatest(now(), date_trunc('second', built_at) + '1 second')
  where has_alternates;

-- That trigger would check the whole day again for each of its hours.
alter table plan_hour disable trigger hour_changed;
update plan_hour set channel_khz = first_khz, alternate_khz = second_khz
  from expected_hour expected join plan using (day)
  where has_alternates and (expected.day, expected.hour) = (plan_hour.day, plan_hour.hour);
alter table plan_hour enable trigger hour_changed;
