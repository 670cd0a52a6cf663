-- Replaces the view in plan_rules.sql. This is a migration, so change it by a new step in
-- database.stet.

-- The saved hours whose channel isn't the one that the licensed channels now give. The winner is
-- the closest eligible channel on one side of the target or the other. The channels are read once,
-- and searched by width_bucket(x, channels), which counts those that are at most x.
create or replace view stale_hour as
  with licensed as materialized (select array(select khz from channel order by khz) as channels)
  select day, hour
  from licensed, plan_hour, lateral (select muf_khz * 85 / 100 as target_khz) target
  where channel_khz is distinct from (
    select khz from (values
      (channels[width_bucket(target_khz, channels)]),
      (channels[width_bucket(greatest(luf_khz, target_khz) - 1, channels) + 1])
    ) closest (khz)
    where khz between luf_khz and muf_khz
    order by abs(khz - target_khz), khz limit 1);
