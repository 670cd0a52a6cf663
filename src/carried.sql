-- Carries the saved forecasts over to today and later days, as an upload now does. This is a
-- migration, so change it by a new step in database.stet.

-- That trigger would check the whole day again for each of its hours.
alter table plan_hour disable trigger hour_changed;

insert into plan (day, built_at, carried_from)
  select day + gap, now(), max(day) from plan, generate_series(1, 3) gap
  where day + gap >= (now() at time zone 'UTC')::date
  group by day + gap
  on conflict (day) do nothing;
insert into plan_hour (day, hour, luf_khz, muf_khz)
  select plan.day, hour, luf_khz, muf_khz from plan join plan_hour on plan_hour.day = carried_from;
update plan_hour set channel_khz = first_khz, alternate_khz = second_khz
  from expected_hour expected join plan using (day)
  where carried_from is not null and (expected.day, expected.hour) = (plan_hour.day, plan_hour.hour);

-- A table can't be altered while its checks are still to come.
set constraints all immediate;
alter table plan_hour enable trigger hour_changed;
