// The search for new channels for many access points at once.
//
// It does on a copy of the graph what the lead would do by hand: it takes single moves and small
// repairs, those that gain most for each change first, until no more fit.
part proofs/sweep

import ./channels { Channel }
import ./network { Move, Network }
import ./search { Chain }

// `is_complete` says that no single move or small repair among the same nodes would then help.
pub data Sweep { chain: Chain, is_complete: Bool }

// Moves at most `max_changes` of the `movable` nodes, and lists the moves in their order.
pub fn find(graph: Network, movable: [Size], max_changes: Size) -> Sweep? {
  claim if result is some(swept) and can_sweep(graph, movable) {
    swept.chain.is_sound(graph)
      and swept.chain.moves.size <= max_changes
      and every move in swept.chain.moves { movable.has(move.node) }
  }

  homes = Map.of(movable, node => (node, graph.nodes[node].channel))
  untouched = Draft {
    graph,
    homes,
    fringe: fringe_of(graph, Set.of(movable)),
    max_changes,
    first_score: graph.score(),
    origin: proof_only(graph),
  }

  prove if can_sweep(graph, movable) { untouched.is_consistent() }
  thrifty = (copy untouched).finish()

  // This usually saves a look from every node, since no move gains more than its node costs.
  costliest = try movable.map(node => graph.cost_at(node, [])).max()
  if thrifty.chain.gain > search.max_moves * costliest { return thrifty }

  openings = untouched.improvements().filter(chain => untouched.has_room_for(chain))
  largest = try openings.max_by(chain => chain.gain)
  if thrifty.chain.gain >= largest.gain { return thrifty }

  // The cheaper gains left no room for that one.
  var draft = untouched
  draft.make(largest)
  draft.finish()
}

// Returns the other nodes from which a small repair might move two of `movable` and nothing else,
// once it's trimmed of its first move. One that moved just one would be no better than its best
// move.
fn fringe_of(graph: Network, movable: Set<Size>) -> List<Size> {
  var fringe = Set<Size>()
  for node in movable {
    neighbors = graph.links_at[node].map(link => link.other_end(node))
    if neighbors.any(it => movable.has(it)) { fringe.extend(neighbors) }
  }

  fringe.difference(movable).keys()
}

// `graph` is `origin` with the moves so far. `homes` has the channel that each movable node began
// on.
type Draft {
  graph: Network,
  homes: Map<Size, Channel>,
  fringe: List<Size>,
  max_changes: Size,
  first_score: Int,
  origin: ProofOnly<Network>,
}

fn Draft.has_moved(self, node: Size) -> Bool {
  claim result == @is_away(node)

  @graph.nodes[node].channel != @homes[node]
}

fn Draft.moved_nodes(self) -> List<Size> {
  claim result.size == @count_away(@homes.keys()) and result.all_distinct(node => node)
  claim every node: Size { result.has(node) == (@homes.has(node) and @is_away(node)) }

  @homes.keys().filter(node => @has_moved(node))
}

fn Draft.as_chain(self) -> Chain {
  claim if @is_consistent() { @sums_up_to(result) }

  moves = @moved_nodes().map(node => Move { node, to: @graph.nodes[node].channel })
  prove moves.all_distinct(move => move.node)
  proof {
    if @is_consistent() { moves_lead_here(self, moves) }
  }

  Chain { moves, gain: @first_score - @graph.score() }
}

// How many more nodes would be on a new channel after `chain`. It's below zero if some go home.
fn Draft.changes_added_by(self, chain: Chain) -> Int {
  claim result == @count_added(chain.moves)

  chain.moves.count(move => move.to != @homes[move.node])
    - chain.moves.count(move => @has_moved(move.node))
}

fn Draft.has_room_for(self, chain: Chain) -> Bool {
  claim result == @fits(chain)

  @moved_nodes().size + @changes_added_by(chain) <= @max_changes
}

fn Draft.gain_per_change(self, chain: Chain) -> Int {
  chain.gain / max(@changes_added_by(chain), 1)
}

fn Draft.make(edit self, chain: Chain) {
  spec is_sure = (old self).is_consistent() and (old self).allows(chain) and (old self).fits(chain)
  claim if is_sure { @is_consistent() }

  for done, move in chain.moves {
    invariant if is_sure { follows_from(@graph, old @graph, chain.moves[..done]) }

    @graph.make(move)
  }

  proof {
    if is_sure { stays_consistent(old self, self, chain) }
  }
}

// Each of these lowers the score, or keeps it with one change fewer, so taking them comes to an
// end. The small repair is sought with no regard to `homes`, since it has to be the one that the
// lead would get by asking.
fn Draft.improvements_from(self, node: Size) -> List<Chain> {
  claim if @is_consistent() {
    every chain in result { @allows(chain) }
  }

  [@way_home(node), search.best_move(@graph, node), search.small_repair(@graph, node)]
    .filter_map(chain => chain)
    .filter(chain => chain.moves.all(move => @homes.has(move.node)))
}

// Returns the move that undoes this node's change, if that's idle.
fn Draft.way_home(self, node: Size) -> Chain? {
  claim if @is_consistent() and result is some(chain) { chain.is_sound(@graph) }

  if not @homes.has(node) or not @has_moved(node) { return none }
  proof network.a_move_is_local(@graph, [], Move { node, to: @homes[node] })
  moves: List<Move> = [Move { node, to: @homes[node] }]
  gain = @graph.cost_at(node, []) - @graph.cost_at(node, moves)
  if gain >= 0 { Chain { moves, gain } } else { none }
}

fn Draft.improvements(self) -> List<Chain> {
  claim if @is_consistent() {
    every chain in result { @allows(chain) }
  }

  (@homes.keys() + @fringe).flat_map(node => @improvements_from(node))
}

// It only ends after a look from every node in which nothing moved.
fn Draft.finish(take self) -> Sweep {
  claim if (old self).is_consistent() { (old self).sums_up_to(result.chain) }

  loop {
    invariant if (old self).is_consistent() { @is_consistent() }

    // The fringe can be large and seldom has anything, so it waits until nothing else fits.
    var queue = Queue {}
    var left = @look_from(@homes.keys(), edit queue)
    if queue.is_empty() { left += @look_from(@fringe, edit queue) }
    if queue.is_empty() { return Sweep { chain: @as_chain(), is_complete: left == 0 } }

    while queue.pop() is some(node) { @improve_from(node, edit queue) }
  }
}

// Queues each node that has an improvement that fits. Returns how many there are, fitting or not.
fn Draft.look_from(self, nodes: [Size], edit queue: Queue) -> Int {
  var count = 0
  for node in nodes {
    for chain in @improvements_from(node) {
      count += 1
      if @has_room_for(chain) { queue.add(node, @gain_per_change(chain)) }
    }
  }

  count
}

// Other moves may have lowered what this node can gain since it was queued. It then waits again.
fn Draft.improve_from(edit self, node: Size, edit queue: Queue) {
  claim if (old self).is_consistent() { @is_consistent() }

  fitting = @improvements_from(node).filter(chain => @has_room_for(chain))
  best = fitting.max_by(chain => @gain_per_change(chain)) else return
  if queue.has_better_than(@gain_per_change(best)) {
    return queue.add(node, @gain_per_change(best))
  }

  @make(best)

  // Without this, a row of moves that each make way for the next would take a whole round each.
  for move in best.moves {
    for link in @graph.links_at[move.node] {
      neighbor = link.other_end(move.node)
      if not @homes.has(neighbor) { continue }
      queue.add(neighbor, search.best_move(@graph, neighbor)?.gain else 0)
    }
  }
}

// The nodes to search from, with what each is expected to gain for a change. Equals take turns.
type Queue { waiting: List<Prospect> = [] }
data Prospect { node: Size, gain: Int }

fn Queue.add(edit self, node: Size, gain: Int) {
  match @waiting.find_where(it => it.node == node) {
    some(at) => @waiting[at].gain = max(@waiting[at].gain, gain)
    none => @waiting.push(Prospect { node, gain })
  }
}

fn Queue.is_empty(self) -> Bool { @waiting.is_empty() }

fn Queue.has_better_than(self, gain: Int) -> Bool { @waiting.any(it => it.gain > gain) }

fn Queue.pop(edit self) -> Size? {
  at = try @waiting.find_max_by(it => it.gain)
  @waiting.remove(at).node
}
