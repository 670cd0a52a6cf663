// The routes for the net's licensed channels.
import json { Json }
import sql { Row }
import server/db { Tx }
import server/http { Anyone }
import server/verbs { Verbs }
import ./access { Coordinator }
import ./choice { Channel }
import ./plans

pub fn add_routes(edit router: http.Router<Text>) {
  router.query("GET /channels", (_: Anyone, edit tx: Tx) => list_channels(edit tx))

  // Planning a year from 1,000 channels takes about 70 ms, too near the usual limit of 250 ms.
  router.with(http.Options { cpu: 1s }, group => group.change("PUT /channels", replace_channels))
}

// A channel that's listed twice counts once.
type Licensed = List<Channel> where Set.of(it).size <= 1000, "can't have more than 1000 channels"

data ChannelList is Json { channels_khz: Licensed }
data ChannelRow is Row { khz: Channel }

fn list_channels(edit tx: Tx) -> ChannelList {
  ChannelList { channels_khz: tx.all<Channel>("select khz from {access.channels()} order by khz") }
}

fn replace_channels(coordinator: Coordinator, edit tx: Tx, new: ChannelList) -> ChannelList {
  // The plans are rebuilt once the channels have been written, and a failure isn't hidden.
  claim if succeeds {
    after write_channels returned _ { plans.rebuild_from_today returned _ }
  }

  claim if succeeds { write_channels(licensed: new.channels_khz) returned _ }
  claim before write_channels { plans.catch_up returned _ }

  plans.catch_up(edit tx)
  write_channels(coordinator, edit tx, new.channels_khz)
  plans.rebuild_from_today(edit tx)
  list_channels(edit tx)
}

fn write_channels(coordinator: Coordinator, edit tx: Tx, licensed: [Channel]) {
  channels = access.channels_to_change(coordinator)
  tx.execute("delete from {channels}")
  _ = tx.insert_all(channels, Set.of(licensed).map(khz => ChannelRow { khz }))
}
