// The routes by which the network lead sets up the plan.
import json { Json }
import server/http { Request, Response, Staff }
import server/verbs { Verbs }
import ../access_point { Location, PointId, Radio }
import ../channels { Band, ChannelNumber, Channels, Power, Width }
import ../state { database }
import ./accounts
import ./views { PointView }

pub fn add_routes(edit router: http.Router<Text>) {
  // allow(mass-assignment): the lead supplies every field of a channel
  router.write("PUT /channels", set_channels)

  // allow(mass-assignment): the lead supplies every field of a location
  router.write("POST /access-points", add_point)
  router.write("DELETE /access-points/:id", remove_point)
  router.write("PUT /access-points/:id/pin", set_pinned)
}

data ChannelTable is Json { channels: Channels }

fn set_channels(lead: Staff<Text>, request: Request, sent: ChannelTable) -> Response {
  database.write(request, lead, (state, _) => {
    state.plan.set_channels(sent.channels)
    http.empty(204)
  })
}

data NewPoint is Json {
  id: PointId,
  location: Location,
  band: Band,
  channel: ChannelNumber,
  width: Width,
  power: Power,
}

fn add_point(lead: Staff<Text>, request: Request, sent: NewPoint) -> Response {
  radio = Radio { band: sent.band, channel: sent.channel, width: sent.width, power: sent.power }
  database.write(request, lead, (state, tx) => {
    point = state.plan.add_point(sent.id, sent.location, radio, accounts.author(tx))
    http.json_of(201, PointView(sent.id, point))
  })
}

fn remove_point(lead: Staff<Text>, request: Request, id: Str) -> Response {
  database.write(request, lead, (state, _) => {
    state.plan.remove_point(id)
    http.empty(204)
  })
}

data Pin is Json { pinned: Bool }

fn set_pinned(lead: Staff<Text>, request: Request, id: Str, sent: Pin) -> Response {
  database.write(request, lead, (state, _) => {
    state.plan.set_pinned(id, sent.pinned)
    http.empty(204)
  })
}
