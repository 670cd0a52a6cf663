// The routes for the net's licensed channels.
import json { Json }
import server/db { Tx }
import server/http { Anyone }
import server/verbs { Verbs }
import ./access { Coordinator }
import ./choice { Channel }
import ./outdated_plans
import ./plans
import ./saved_channels

pub fn add_routes(edit router: http.Router<Text>) {
  router.query("GET /channels", (_: Anyone, edit tx: Tx) => list_channels(edit tx))

  // Planning a year from 1,000 channels takes about 70 ms, too near the usual limit of 250 ms.
  router.with(http.Options { cpu: 1s }, group => group.change("PUT /channels", replace_channels))
}

// A channel that's listed twice counts once.
type Licensed = List<Channel> where Set.of(it).size <= 1000, "can't have more than 1000 channels"

data ChannelList is Json { channels_khz: Licensed }

fn list_channels(edit tx: Tx) -> ChannelList {
  ChannelList { channels_khz: saved_channels.licensed(edit tx).sorted() }
}

fn replace_channels(coordinator: Coordinator, edit tx: Tx, new: ChannelList) -> ChannelList {
  // The plans are rebuilt once the channels have been written, and a failure isn't hidden.
  claim if succeeds {
    after saved_channels.replace returned _ { plans.rebuild(_, :from_today) returned _ }
  }

  claim if succeeds { saved_channels.replace(new: new.channels_khz) returned _ }
  claim before saved_channels.replace { outdated_plans.catch_up returned _ }

  outdated_plans.catch_up(edit tx)
  saved_channels.replace(coordinator, edit tx, new.channels_khz)
  _ = plans.rebuild(edit tx, :from_today)
  list_channels(edit tx)
}
