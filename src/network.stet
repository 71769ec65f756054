// The plan at one revision as a graph, on which interference is scored. Each measured access point
// is a node, and each measurement is a link.
part proofs/network

import ./access_point { AccessPoint }
import ./channels { Channel, Power }
import ./formula
import ./measurements { Measurement }
import ./plan { KeptClashes, Pair, Plan }
import ./repair { Step }

const noise_floor = -95  // in dBm

pub data Node { id: Text, point: AccessPoint, channel: Channel, kept_clashes: KeptClashes? }

pub fn Node.of(district: Plan, id: Str) -> Node {
  point = district.points.get(id) else panic("a measurement goes when its access point does")
  radio = point.radio
  channel = channels.find(district.channels, radio.band, radio.channel, radio.width)
    else panic("every access point's channel is in the table")

  Node { id, point, channel, kept_clashes: district.kept_clashes.get(id) }
}

// In dB above the noise floor. The most is a signal of 0 dBm whose source has gained 50 dB.
pub type Strength = Int where 0 <= it <= 145

// A link of no strength is kept, because a change of its source's power would matter.
pub data Link { listener: Size, source: Size, strength: Strength } where listener != source

pub fn Link.other_end(self, node: Size) -> Size {
  if @listener == node { @source } else { @listener }
}

spec fn Link.touches(self, node: Int) -> Bool { @listener == node or @source == node }

// A change of channel that's being considered.
pub data Move { node: Size, to: Channel }

pub type Network {
  pub readonly revision: Int,
  pub readonly channels: List<Channel>,
  pub readonly nodes: List<Node> = [],
  pub readonly links: List<Link> = [],
  pub readonly links_at: List<List<Link>> = [],  // for each node
  positions: Map<Text, Size> = Map(),
  pub readonly pairs: ProofOnly<List<Pair>> = proof_only([]),  // for each link
}
  claim @links_at.size == @nodes.size
  claim every link in @links {
    link.listener < @links_at.size and link.source < @links_at.size
  }
  claim every node, found in @links_at { found == @links.filter(link => link.touches(node)) }
  claim every id, at in @positions { at < @nodes.size and @nodes[at].id == id }
  claim every at, node in @nodes { @positions.get(node.id) == at }
  claim @pairs.size == @links.size
  claim every at, link in @links {
    @pairs[at].0 == @nodes[link.listener].id and @pairs[at].1 == @nodes[link.source].id
  }

// Whether all that's in the graph is as the plan has it, with no measurement twice.
pub spec fn Network.is_part_of(self, district: Plan) -> Bool {
  @revision == district.revision
    and @channels == district.channels
    and every node in @nodes { node.is_in(district) }
    and every at, link in @links { link.strength == formula.strength(district, @pairs[at]) }
    and every pair in @pairs { district.readings.row(pair) is not none }
    and @pairs.all_distinct(pair => pair)
}

pub spec fn Node.is_in(self, district: Plan) -> Bool {
  radio = @point.radio
  district.points.row(@id) == @point
    and district.kept_clashes.row(@id) == @kept_clashes
    and channels.find(district.channels, radio.band, radio.channel, radio.width) == @channel
}

pub spec fn Network.is_all_of(self, district: Plan) -> Bool {
  @is_part_of(district) and every pair: Pair {
    if district.readings.row(pair) is not none { @pairs.has(pair) }
  }
}

pub fn Network.of(district: Plan) -> Network {
  claim result.is_all_of(district)
  claim result.score_after([]) == formula.score(district) by {
    scores_agree(result, district, [], [])
  }

  var network = Network { revision: district.revision, channels: district.channels }
  for row in district.readings.all() {
    invariant every pair: Pair {
      if _rest.rows_left().has(pair) {
        identical(_rest.rows_left().get(pair), district.readings.row(pair))
          and not network.pairs.has(pair)
      } else {
        district.readings.row(pair) is none or network.pairs.has(pair)
      }
    }

    network.add(district, row.key(), row.value().measurement)
  }

  network
}

// Returns just the links of the given access points.
pub fn Network.around(district: Plan, ids: [Text]) -> Network {
  var network = Network { revision: district.revision, channels: district.channels }
  pairs = Set.of(ids.flat_map(id => district.pairs_with(id))).keys()
  for (pair, reading) in district.readings.get_all(pairs) {
    network.add(district, pair, reading.measurement)
  }

  network
}

fn Network.add(edit self, district: Plan, pair: Pair, measurement: Measurement) {
  claim @pairs == old @pairs + [pair]
  claim if (old self).is_part_of(district)
      and district.readings.row(pair)?.measurement == measurement
      and not (old @pairs).has(pair) {
    @is_part_of(district)
  }

  listener = @find(pair.0) else @add_node(district, pair.0)
  source = @find(pair.1) else @add_node(district, pair.1)
  strength = strength_at(@nodes[source].point.radio.power, measurement)
  link = Link { listener, source, strength }
  @links.push(link)
  @links_at[listener].push(link)
  @links_at[source].push(link)
  @pairs = proof_only(@pairs + [pair])
}

fn Network.add_node(edit self, district: Plan, id: Str) -> Size {
  proved require not @positions.has(id)

  position = @nodes.size
  @nodes.push(Node.of(district, id))
  @links_at.push([])
  @positions[id] = position
  position
}

// This is for a search's own copy of the graph. It leaves the stamps and the revision alone.
pub fn Network.make(edit self, move: Move) {
  @nodes[move.node].channel = move.to
  @nodes[move.node].point.radio.channel = move.to.number
}

// Returns none for an access point that's in no measurement.
pub fn Network.find(self, id: Str) -> Size? { @positions.get(id) }

// A signal rises and falls, dB for dB, with its source's power.
pub fn strength_at(power: Power, measurement: Measurement) -> Strength {
  max(measurement.signal + power - measurement.source_power - noise_floor, 0)
}

pub fn Network.channel_after(self, node: Size, moves: [Move]) -> Channel {
  moves.first_where(move => move.node == node)?.to else @nodes[node].channel
}

// What the link would add to the score after `moves`.
pub fn Network.cost(self, link: Link, moves: [Move] = []) -> Int {
  claim result == @exact_cost(link, moves)

  link.strength
    * channels.overlap(@channel_after(link.listener, moves), @channel_after(link.source, moves))
}

spec fn Network.channel_of(self, node: Int, moves: [Move]) -> Channel? {
  moves.first_where(move => move.node == node)?.to else @nodes.get(node)?.channel
}

pub spec fn Network.exact_cost(self, link: Link, moves: [Move]) -> Int {
  a = @channel_of(link.listener, moves) else return 0
  b = @channel_of(link.source, moves) else return 0
  link.strength * channels.overlap(a, b)
}

pub spec fn Network.total(self, links: [Link], moves: [Move]) -> Int {
  links.sum(link => @exact_cost(link, moves))
}

pub spec fn Network.score_after(self, moves: [Move]) -> Int { @total(@links, moves) }

pub fn Network.score(self) -> Int {
  claim result == @score_after([])

  @links.sum(link => @cost(link))
}

// The part of the score after `moves` that depends on this node's channel.
pub fn Network.cost_at(self, node: Size, moves: [Move]) -> Int {
  claim result == @total(@links_at[node], moves)

  @links_at[node].sum(link => @cost(link, moves))
}

// The other end of a link. Gathering these once makes it quicker to try many channels at a node.
pub data Neighbor { channel: Channel, strength: Strength }

pub fn Network.neighbors_after(self, node: Size, moves: [Move]) -> List<Neighbor> {
  claim @are_gathered_at(node, moves, result)

  @links_at[node].map(link => {
    Neighbor { channel: @channel_after(link.other_end(node), moves), strength: link.strength }
  })
}

pub fn cost_among(neighbors: [Neighbor], channel: Channel) -> Int {
  claim result == exact_cost_among(neighbors, channel)

  neighbors.sum(neighbor => neighbor.strength * channels.overlap(neighbor.channel, channel))
}

// A move changes the whole score by just as much as it changes the cost at its own node.
pub proof fn a_move_is_local(graph: Network, moves: [Move], move: Move) {
  require move.node < graph.nodes.size

  spec longer = moves + [move]
  claim graph.score_after(longer) - graph.score_after(moves)
    == graph.total(graph.links_at[move.node], longer)
      - graph.total(graph.links_at[move.node], moves)

  only_touching_links_change(graph, graph.links, moves, move)
}

pub proof fn leaving_out_is_local(graph: Network, moves: [Move], at: Int) {
  require 0 <= at < moves.size, moves[at].node < graph.nodes.size
  require moves.all_distinct(move => move.node)

  spec rest = moves.without(at)
  spec links = graph.links_at[moves[at].node]
  claim graph.score_after(moves) - graph.score_after(rest)
    == graph.total(links, moves) - graph.total(links, rest)

  // The order of the moves makes no difference, so the one that's left out may as well be last.
  spec reordered = rest + [moves[at]]
  prove every node: Int {
    graph.channel_of(node, reordered) == graph.channel_of(node, moves)
  }

  a_move_is_local(graph, rest, moves[at])
}

proof fn only_touching_links_change(graph: Network, links: [Link], moves: [Move], move: Move) {
  require every link in links {
    link.listener < graph.nodes.size and link.source < graph.nodes.size
  }

  spec longer = moves + [move]
  spec touching = links.filter(link => link.touches(move.node))
  claim graph.total(links, longer) - graph.total(links, moves)
    == graph.total(touching, longer) - graph.total(touching, moves)

  if links.last() is some(last) {
    only_touching_links_change(graph, links[..links.size - 1], moves, move)
    prove last.touches(move.node) or graph.exact_cost(last, longer) == graph.exact_cost(last, moves)
  }
}
