// The lemmas for pruning.stet, and the terms that only its proofs use.
part of tree

spec fn stays(node: Node, cutoff: Rank, toll: Int?, depth: Int) -> Bool {
  (node.total, -depth) > cutoff or spares(toll, node)
}

// `cut` has just the nodes of `whole` that stay, with the same times.
spec fn is_cut(whole: Node, cut: Node, cutoff: Rank, toll: Int?, depth: Int) -> Bool {
  every path: List<FunctionId> {
    if node_at(whole, path) is some(node)
        and (path.is_empty() or stays(node, cutoff, toll, depth + path.size - 1)) {
      has_same_times(node_at(cut, path), node)
        and credit_at(cut, path) >= node.credit() - (toll else 0)
    } else {
      node_at(cut, path) is none
    }
  }
}

spec fn are_cut(whole: [Call], cut: [Call], cutoff: Rank, toll: Int?, depth: Int) -> Bool {
  (every kept in cut {
    any call in whole {
      call.function == kept.function
        and stays(call.node.value, cutoff, toll, depth)
        and is_cut(call.node.value, kept.node.value, cutoff, toll, depth + 1)
    }
  })
    and every call in whole {
      if stays(call.node.value, cutoff, toll, depth) {
        any kept in cut { kept.function == call.function }
      }
    }
}

proof fn cut_by_calls(whole: Node, cut: Node, cutoff: Rank, toll: Int?, depth: Int) {
  require cut.own == whole.own,
    cut.credit() >= whole.credit() - (toll else 0),
    cut.total == whole.total,
    are_cut(whole.calls, cut.calls, cutoff, toll, depth)
  claim is_cut(whole, cut, cutoff, toll, depth)
}

proof fn count_is_within_size(node: Node, depth: Int) {
  claim every cutoff: Rank { count_above(node.calls, cutoff, depth) <= node.size }

  prove every call in node.calls {
    every cutoff: Rank {
      count_above(call.node.calls, cutoff, depth + 1) <= call.node.size
    }
  } by {
    count_is_within_size(call.node.value, depth + 1)
  }
}

proof fn none_are_spared(calls: [Call]) {
  claim count_spared(calls, none) == 0

  if calls.last() is some(last) {
    none_are_spared(calls[..calls.size - 1])
    none_are_spared(last.node.calls)
  }
}

proof fn credit_covers_toll(calls: [Call], toll: Micros) {
  claim toll * count_spared(calls, toll - 1) <= credit_in(calls)

  if calls.last() is some(last) {
    credit_covers_toll(calls[..calls.size - 1], toll)
    credit_covers_toll(last.node.calls, toll)
  }
}

proof fn toll_is_exact(credits: [Micros], at: Int) {
  require credits.is_sorted(), 0 <= at < credits.size

  spec toll = credits[at]
  claim credits.count(it => it > toll) < credits.size - at <= credits.count(it => it > toll - 1)

  // None up to `at` is above the toll.
  prove credits[..at + 1].count(it => it > toll) == 0

  // None from there on is below it.
  prove credits[at..].count(it => it > toll - 1) == credits.size - at
}

proof fn cutoff_is_exact(ranks: [Rank], at: Int) {
  require ranks.is_sorted(), 0 <= at < ranks.size
  claim every cutoff: Rank {
    (ranks.count(it => it > cutoff) < ranks.size - at) == (cutoff >= ranks[at])
  } by {
    // A lower cutoff lets in every rank from `at` on, which is too many.
    if cutoff < ranks[at] {
      prove ranks[at..].count(it => it > cutoff) == ranks.size - at
    }
  }
}
