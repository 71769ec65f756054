// The routes by which the network lead sets up the plan.
import json { Json }
import server/http { Request, Response, Staff }
import server/verbs { Verbs }
import ../channels { Channels }
import ../state { database }

pub fn add_routes(edit router: http.Router<Text>) {
  // allow(mass-assignment): the lead supplies every field of a channel
  router.write("PUT /channels", set_channels)
}

data ChannelTable is Json { channels: Channels }

fn set_channels(lead: Staff<Text>, request: Request, sent: ChannelTable) -> Response {
  database.write(request, lead, (state, _) => {
    state.plan.set_channels(sent.channels)
    http.empty(204)
  })
}
