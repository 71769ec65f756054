// The search for new channels for many access points at once.
//
// It does on a copy of the graph what the lead would do by hand: it takes single moves and small
// repairs, those that gain most for each change first, until no more fit.
import ./channels { Channel }
import ./network { Move, Network }
import ./search { Chain }

// `is_complete` says that no single move or small repair among the same nodes would then help.
pub data Sweep { chain: Chain, is_complete: Bool }

// Moves at most `max_changes` of the `movable` nodes, and lists the moves in their order.
pub fn find(graph: Network, movable: [Size], max_changes: Size) -> Sweep? {
  homes = Map.of(movable, node => (node, graph.nodes[node].channel))
  untouched = Draft { graph, homes, max_changes }
  openings = untouched.improvements().filter(chain => untouched.has_room_for(chain))
  largest = try openings.max_by(chain => chain.gain)

  thrifty = (copy untouched).finish()
  if thrifty.chain.gain >= largest.gain { return thrifty }

  // The cheaper gains left no room for that one.
  var draft = untouched
  draft.make(largest)
  draft.finish()
}

// `graph` has the moves so far, and `homes` has the channel that each movable node began on.
type Draft { graph: Network, homes: Map<Size, Channel>, max_changes: Size, gain: Int = 0 }

fn Draft.moves(self) -> List<Move> {
  @homes.filter_map((node, home) => {
    to = @graph.nodes[node].channel
    if to == home { none } else { some(Move { node, to }) }
  })
}

// How many more nodes would be on a new channel after `chain`. It's below zero if some go home.
fn Draft.changes_added_by(self, chain: Chain) -> Int {
  chain.moves.count(move => move.to != @homes[move.node])
    - chain.moves.count(move => @graph.nodes[move.node].channel != @homes[move.node])
}

fn Draft.has_room_for(self, chain: Chain) -> Bool {
  @moves().size + @changes_added_by(chain) <= @max_changes
}

fn Draft.gain_per_change(self, chain: Chain) -> Int {
  chain.gain / max(@changes_added_by(chain), 1)
}

fn Draft.make(edit self, chain: Chain) {
  for move in chain.moves { @graph.make(move) }
  @gain += chain.gain
}

// Each of these lowers the score, or keeps it with one change fewer, so taking them comes to an
// end. The small repair is sought with no regard to `homes`, since it has to be the one that the
// lead would get by asking.
fn Draft.improvements_from(self, node: Size) -> List<Chain> {
  [@way_home(node), search.best_move(@graph, node), search.best_chain(@graph, node)]
    .filter_map(chain => chain)
    .filter(chain => chain.moves.all(move => @homes.has(move.node)))
}

// Returns the move that undoes this node's change, if that's idle.
fn Draft.way_home(self, node: Size) -> Chain? {
  if @graph.nodes[node].channel == @homes[node] { return none }
  moves: List<Move> = [Move { node, to: @homes[node] }]
  gain = @graph.cost_at(node, []) - @graph.cost_at(node, moves)
  if gain >= 0 { Chain { moves, gain } } else { none }
}

fn Draft.improvements(self) -> List<Chain> {
  @homes.keys().flat_map(node => @improvements_from(node))
}

// It only ends after a look from every node in which nothing moved.
fn Draft.finish(take self) -> Sweep {
  loop {
    left = @improvements()
    fitting = left.filter(chain => @has_room_for(chain))
    if fitting.is_empty() {
      return Sweep { chain: Chain { moves: @moves(), gain: @gain }, is_complete: left.is_empty() }
    }

    var queue = Queue {}
    for chain in fitting { queue.add(chain.moves[0].node, @gain_per_change(chain)) }
    while queue.pop() is some(node) { @improve_from(node, edit queue) }
  }
}

// Other moves may have lowered what this node can gain since it was queued. It then waits again.
fn Draft.improve_from(edit self, node: Size, edit queue: Queue) {
  fitting = @improvements_from(node).filter(chain => @has_room_for(chain))
  best = fitting.max_by(chain => @gain_per_change(chain)) else return
  if queue.has_better_than(@gain_per_change(best)) {
    return queue.add(node, @gain_per_change(best))
  }

  @make(best)

  // Without this, a row of moves that each make way for the next would take a whole round each.
  for move in best.moves {
    for link in @graph.links_at[move.node] {
      neighbor = link.other_end(move.node)
      if not @homes.has(neighbor) { continue }
      queue.add(neighbor, search.best_move(@graph, neighbor)?.gain else 0)
    }
  }
}

// The nodes to search from, with what each is expected to gain for a change. Equals take turns.
type Queue { waiting: List<Prospect> = [] }
data Prospect { node: Size, gain: Int }

fn Queue.add(edit self, node: Size, gain: Int) {
  match @waiting.find_where(it => it.node == node) {
    some(at) => @waiting[at].gain = max(@waiting[at].gain, gain)
    none => @waiting.push(Prospect { node, gain })
  }
}

fn Queue.has_better_than(self, gain: Int) -> Bool { @waiting.any(it => it.gain > gain) }

fn Queue.pop(edit self) -> Size? {
  at = try @waiting.find_max_by(it => it.gain)
  @waiting.remove(at).node
}
