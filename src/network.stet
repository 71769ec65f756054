// The plan at one revision as a graph, on which interference is scored. Each measured access point
// is a node, and each measurement is a link.
import ./access_point { AccessPoint }
import ./channels { Channel, Power }
import ./measurements { Measurement }
import ./plan { Pair, Plan }

const noise_floor = -95  // in dBm

pub data Node { id: Text, point: AccessPoint, channel: Channel }

// In dB above the noise floor. The most is a signal of 0 dBm whose source has gained 50 dB.
type Strength = Int where 0 <= it <= 145

// A link of no strength is kept, because a change of its source's power would matter.
pub data Link { listener: Size, source: Size, strength: Strength }

pub type Network {
  pub readonly nodes: List<Node> = [],
  pub readonly links: List<Link> = [],
  positions: Map<Text, Size> = Map(),
}

pub fn Network.of(district: Plan) -> Network {
  var network = Network {}
  for row in district.readings.all() { network.add(district, row.key(), row.value().measurement) }
  network
}

// Returns just the links of the given access points.
pub fn Network.around(district: Plan, ids: [Text]) -> Network {
  var network = Network {}
  pairs = Set.of(ids.flat_map(id => district.pairs_with(id))).keys()
  for (pair, reading) in district.readings.get_all(pairs) {
    network.add(district, pair, reading.measurement)
  }

  network
}

fn Network.add(edit self, district: Plan, pair: Pair, measurement: Measurement) {
  listener = @find(pair.0) else @add_node(district, pair.0)
  source = @find(pair.1) else @add_node(district, pair.1)
  strength = strength_at(@nodes[source].point.radio.power, measurement)
  @links.push(Link { listener, source, strength })
}

fn Network.add_node(edit self, district: Plan, id: Str) -> Size {
  point = district.points.get(id) else panic("a measurement goes when its access point does")
  radio = point.radio
  channel = channels.find(district.channels, radio.band, radio.channel, radio.width)
    else panic("every access point's channel is in the table")

  position = @nodes.size
  @nodes.push(Node { id, point, channel })
  @positions[id] = position
  position
}

// Returns none for an access point that's in no measurement.
pub fn Network.find(self, id: Str) -> Size? { @positions.get(id) }

// A signal rises and falls, dB for dB, with its source's power.
fn strength_at(power: Power, measurement: Measurement) -> Strength {
  max(measurement.signal + power - measurement.source_power - noise_floor, 0)
}

pub fn Network.cost(self, link: Link) -> Int {
  link.strength * channels.overlap(@nodes[link.listener].channel, @nodes[link.source].channel)
}

pub fn Network.score(self) -> Int { @links.sum(link => @cost(link)) }
