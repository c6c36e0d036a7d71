part of chains

pub proof fn chain_is_unique(parents: [Size], body: Int, one: [Int], other: [Int]) {
  require is_chain(parents, body, one), is_chain(parents, body, other)
  claim one == other

  if body != center {
    chain_is_unique(parents, parents[body], one[1..], other[1..])
  }
}

spec fn has_seen(progress: [Progress], count: Int) -> Bool {
  every body, state in progress {
    if body < count { state is not :unseen }
  }
}

// Each body in `climb` orbits the next.
spec fn is_climb(parents: [Size], climb: [Size]) -> Bool {
  (every body in climb { center < body < parents.size })
    and every i in 1..climb.size { parents[climb[i - 1]] == climb[i] }
}

// What `progress` says of a body is true of the two lists.
spec fn agrees(parents: [Size], progress: [Progress], order: [Size], climb: [Size]) -> Bool {
  progress.size == parents.size
    and progress.size > 0
    and progress[center] is :placed
    and is_outward(parents, order)
    and is_climb(parents, climb)
    and (every body in 1..progress.size {
      if progress[body] is :placed { order.has(body) }
    })
    and every body in 1..progress.size {
      if progress[body] is :climbing { climb.has(body) }
    }
}

proof fn chain_extends(parents: [Size], body: Int, chain: [Int]) {
  require center < body < parents.size, is_chain(parents, parents[body], chain)
  claim has_chain(parents, body)

  prove ([body] + chain)[1..] == chain

  chain_is_found(parents, body, Chain { bodies: [body] + chain })
}

proof fn chain_is_found(parents: [Size], body: Int, chain: Chain) {
  require is_chain(parents, body, chain.bodies)
  claim has_chain(parents, body)
}

proof fn child_has_chain(parents: [Size], body: Int) {
  require center < body < parents.size, has_chain(parents, parents[body])
  claim has_chain(parents, body)

  prove every chain: Chain {
    if is_chain(parents, parents[body], chain.bodies) { has_chain(parents, body) }
  } by {
    chain_extends(parents, body, chain.bodies)
  }
}

proof fn outward_has_chains(parents: [Size], order: [Size]) {
  require parents.size > 0, is_outward(parents, order)
  claim has_chain(parents, center)
  claim every body in order { has_chain(parents, body) }

  chain_is_found(parents, center, Chain { bodies: [center] })
  if order.last() is some(last) {
    outward_has_chains(parents, order[..order.size - 1])
    child_has_chain(parents, last)
  }
}

proof fn loop_has_no_chain(parents: [Size], climb: [Size], body: Size) {
  require is_climb(parents, climb), climb.has(body), parents[climb[climb.size - 1]] == body
  claim not has_chain(parents, body)

  prove every chain: Chain { not is_chain(parents, body, chain.bodies) } by {
    trap_has_no_chain(parents, climb, body, chain.bodies)
  }
}

// No chain leaves a set of orbiting bodies that has all of their parents.
proof fn trap_has_no_chain(parents: [Size], trap: [Size], body: Size, chain: [Int]) {
  require trap.has(body)
  require every each in trap { center < each < parents.size and trap.has(parents[each]) }
  claim not is_chain(parents, body, chain)

  if chain.size > 0 { trap_has_no_chain(parents, trap, parents[body], chain[1..]) }
}
