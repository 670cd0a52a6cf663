// The routes for the net's licensed channels.
import json { Json }
import server/db
import server/http { Anyone }
import server/verbs { Verbs }
import ./access

pub fn add_routes(edit router: http.Router<()>) { router.read("GET /channels", list_channels) }

data ChannelList is Json { channels_khz: List<Int> }

fn list_channels(_: Anyone) -> ChannelList {
  ChannelList { channels_khz: db.all<Int>("select khz from {access.channels()} order by khz") }
}
