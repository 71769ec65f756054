// Which chain a clash is offered.
import ./clashes { Interference }
import ./network { Network }
import ./search { Chain }

// `untrimmed` has the best chain from each end. Once they're trimmed, one that eases the clash
// comes first, then the one that gains more, and then the shorter.
pub fn choose(graph: Network, clash: Interference, untrimmed: [Chain]) -> Chain? {
  // Trimming can make a chain ease the clash, but mustn't cost the clash's offer any gain.
  least_gain = (try untrimmed.min_by(chain => rank(graph, clash, chain))).gain
  trimmed = untrimmed.map(chain => search.trim(graph, chain, clash))
  as_good = trimmed.filter(chain => chain.gain >= least_gain)
  as_good.min_by(chain => rank(graph, clash, chain))
}

fn rank(graph: Network, clash: Interference, chain: Chain) -> (Bool, Int, Int) {
  (not clash.is_eased_by(graph, chain.moves), -chain.gain, chain.moves.size)
}
