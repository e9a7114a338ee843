// Says what bins do to a window's pairs. This is only for claims, and is never built.
import ./fresh { Layer, Raster, listed }
import ./tally { Pair, are_same_pairs, squared_difference, squared_differences }
import ../options { Options }

part proofs/binning

pub spec fn is_left_out(level: u16, options: Options) -> Bool {
  options.bins is some(bins) and options.outside is :left_out and not bins.low <= level <= bins.high
}

// The pairs that have neither of their levels left out.
pub spec fn kept(pairs: [Pair], options: Options) -> [Pair] {
  pairs.filter(pair => not is_left_out(pair.0, options) and not is_left_out(pair.1, options))
}

// What a level is counted as.
pub spec fn number_of(level: u16, options: Options) -> u16 {
  if options.bins is some(bins) { bins.bin_of(level) } else { level }
}

// The pairs of bins. Bins keep the levels' order, so a symmetric pair still has the lower first.
pub spec fn binned(pairs: [Pair], options: Options) -> [Pair] {
  pairs.map(pair => (number_of(pair.0, options), number_of(pair.1, options)))
}
