// The table of the net's licensed channels.
import sql { Row }
import server/db { Tx }
import ./access { Coordinator }
import ./choice { Channel }

data ChannelRow is Row { khz: Channel }

// They're in no particular order.
pub fn licensed(edit tx: Tx) -> List<Channel> {
  tx.all<Channel>("select khz from {access.channels()}")
}

pub fn replace(coordinator: Coordinator, edit tx: Tx, new: [Channel]) {
  channels = access.channels_to_change(coordinator)
  tx.execute("delete from {channels}")
  _ = tx.insert_all(channels, Set.of(new).map(khz => ChannelRow { khz }))
}
