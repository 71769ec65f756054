// Searching the plan for a repair, and making one of the chain that a search found.
part of repair

// Looks for a small repair from `id`.
pub fn find(district: Plan, id: Str) -> Repair? {
  claim if result is some(found) and channels.are_distinct(district.channels) {
    found.is_right_for(district)
  }

  claim if result is some(found) {
    found.revision == district.revision and found.steps.size <= 3
  }

  claim if result is some(found) and channels.are_distinct(district.channels) {
    found.needs_every_step(district)
  }

  graph = Network.of(district)
  chain = try search.small_repair(graph, try graph.find(id))
  found = Repair.of(graph, chain)
  proof {
    if channels.are_distinct(district.channels) {
      copy_is_right(found, graph, chain, district)
      copy_needs_every_step(found, graph, chain, district)
    }
  }

  found
}

// Whether leaving out any one step would give a higher score.
spec fn Repair.needs_every_step(self, district: Plan) -> Bool {
  every at in 0..@steps.size {
    formula.score_after(district, @steps.without(at)) > formula.score_after(district, @steps)
  }
}

pub type Finding = found(Repair) | empty_scope | too_large | no_repair

// Looks for one repair of all that's in `scope`. Its steps are in order of id.
pub fn find_in(district: Plan, scope: Scope) -> Finding {
  claim if result is :found(found) {
    found.revision == district.revision and found.coverage?.scope == scope
  }

  claim if result is :found(found) and plan_rules.is_scorable(district) {
    found.is_right_for(district)
  }

  covered = district.points.all().to_list().filter(((_, point)) => scope.covers(point))
  if covered.is_empty() { return :empty_scope }
  unpinned = covered.filter(((_, point)) => not point.is_pinned)
  if unpinned.size > max_unpinned { return :too_large }

  graph = Network.of(district)
  movable = unpinned.filter_map(((id, _)) => graph.find(id))
  swept = sweep.find(graph, movable, scope.max_changes) else return :no_repair
  coverage = Coverage { scope, score_before: scope.score_in(graph), is_complete: swept.is_complete }
  found = Repair.of(graph, swept.chain)
  proof {
    if plan_rules.is_scorable(district) {
      prove every node in movable {
        node < graph.nodes.size
          and scope.covers(graph.nodes[node].point)
          and not graph.nodes[node].point.is_pinned
      }

      prove sweep.can_sweep(graph, movable)
      copy_is_right(found, graph, swept.chain, district)
    }
  }

  :found(Repair { ..found, coverage })
}

// This takes `relied_on` from the graph, and not from the plan's rows as `relied_on_by` does.
// Reading those again would make the search for the largest offer a sixth slower.
pub fn Repair.of(graph: Network, chain: Chain) -> Repair {
  claim every move in chain.moves { lists_linked_nodes(result.relied_on, graph, move.node) }
  claim result.is_copy_of(graph, chain)

  steps = chain.moves.map(move => {
    node = graph.nodes[move.node]
    Step { access_point: node.id, from_channel: node.channel.number, to_channel: move.to.number }
  })

  var relied_on = Set<Text>()
  for done, move in chain.moves {
    invariant every earlier in chain.moves[..done] {
      lists_linked_nodes(relied_on.keys(), graph, earlier.node)
    }

    add_linked_nodes(edit relied_on, graph, move.node)
  }

  Repair { steps, gain: chain.gain, revision: graph.revision, relied_on: relied_on.keys().sorted() }
}

spec fn Repair.is_copy_of(self, graph: Network, chain: Chain) -> Bool {
  @gain == chain.gain
    and @revision == graph.revision
    and @coverage is none
    and @steps.size == chain.moves.size
    and every at, move in chain.moves {
      graph.nodes.get(move.node) is some(node)
        and @steps[at].access_point == node.id
        and @steps[at].from_channel == node.channel.number
        and @steps[at].to_channel == move.to.number
        and lists_linked_nodes(@relied_on, graph, move.node)
    }
}

fn add_linked_nodes(edit ids: Set<Text>, graph: Network, node: Size) {
  claim lists_linked_nodes(ids.keys(), graph, node)
  claim every id in (old ids).keys() { ids.keys().has(id) }

  ids.add(graph.nodes[node].id)
  for link in graph.links_at[node] {
    ids.add(graph.nodes[link.listener].id)
    ids.add(graph.nodes[link.source].id)
  }
}

// Whether `ids` has the node, and both ends of each of its links. It's `lists_neighborhood` for a
// graph.
spec fn lists_linked_nodes(ids: [Text], graph: Network, node: Size) -> Bool {
  links = graph.links_at.get(node) else return false
  ids.has(graph.nodes[node].id) and every link in links {
    graph.nodes.get(link.listener) is some(listener)
      and ids.has(listener.id)
      and graph.nodes.get(link.source) is some(source)
      and ids.has(source.id)
  }
}
