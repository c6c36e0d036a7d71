// Chains of parents at a single moment. Bodies are numbered from 0, and `parents[body]` is what a
// body circles. The central body circles nothing, so its own entry is never followed.
part proofs/chains

pub const center = 0

// True if `chain` starts at `body`, goes from each body to its parent, and ends at the center.
pub spec fn is_chain(parents: [Size], body: Int, chain: [Int]) -> Bool {
  decreases chain.size

  if chain.size == 0 or chain[0] != body or not 0 <= body < parents.size { return false }
  if body == center { chain.size == 1 } else { is_chain(parents, parents[body], chain[1..]) }
}

pub spec data Chain { bodies: List<Int> }

pub spec fn has_chain(parents: [Size], body: Int) -> Bool {
  any chain: Chain { is_chain(parents, body, chain.bodies) }
}

pub fn chain_of(parents: [Size], body: Size) -> List<Size> {
  proved require has_chain(parents, body)

  claim is_chain(parents, body, result)

  if body == center { return [body] }

  // allow(may-not-terminate): the body has a chain, and each call is a link further along it.
  [body] + chain_of(parents, parents[body])
}

// A body whose parents lead round in a loop, and never to the center.
pub data Stranded { body: Size }

// Returns the bodies that orbit, each after its parent. It visits each body once, however deep the
// chains are.
pub fn outward_order(parents: [Size]) -> List<Size> {
  require parents.size > 0, parents.all(parent => parent < parents.size)

  claim if succeeds {
    every body in 0..parents.size { has_chain(parents, body) }
  }

  claim if fails Stranded { body } { body < parents.size and not has_chain(parents, body) }
  claim if succeeds { is_outward(parents, result) }
  claim if succeeds {
    every body in 1..parents.size { result.has(body) }
  }

  var order = List<Size>(), climb = List<Size>()
  var progress = List.filled(parents.size, Progress.unseen)
  progress[center] = :placed

  for start in 0..parents.size {
    invariant agrees(parents, progress, order, climb) and climb.is_empty()

    var body: Size = start
    while progress[body] is :unseen {
      invariant agrees(parents, progress, order, climb) and body < parents.size
      invariant if climb.last() is some(top) { parents[top] == body }
      invariant has_seen(progress, start) and (body == start or progress[start] is not :unseen)

      progress[body] = :climbing
      climb.push(body)
      body = parents[body]
    }

    if progress[body] is :climbing {
      proof loop_has_no_chain(parents, climb, body)
      fail Stranded { body }
    }

    while climb.pop() is some(outer) {
      invariant agrees(parents, progress, order, climb) and has_seen(progress, start + 1)
      invariant if climb.last() is some(top) { progress[parents[top]] is :placed }

      progress[outer] = :placed
      order.push(outer)
    }
  }

  proof outward_has_chains(parents, order)
  order
}

type Progress = unseen | climbing | placed

pub spec fn is_outward(parents: [Size], order: [Size]) -> Bool {
  every i, body in order {
    center < body < parents.size and (parents[body] == center or order[..i].has(parents[body]))
  }
}

// Says for each body whether it's `head`, or circles it by way of any number of others.
pub fn family_of(parents: [Size], head: Size) -> List<Bool> {
  require center < head < parents.size, parents.all(parent => parent < parents.size)

  claim if succeeds { result.size == parents.size and not result[center] }
  claim if succeeds {
    every body in 1..parents.size { result[body] == (body == head or result[parents[body]]) }
  }

  order = outward_order(parents)
  var is_member = List.filled(parents.size, false)
  for done, body in order {
    invariant is_member.size == parents.size and not is_member[center]
    invariant every placed in order[..done] {
      is_member[placed] == (placed == head or is_member[parents[placed]])
    }

    is_member[body] = body == head or is_member[parents[body]]
  }

  is_member
}
