// The lemmas behind the round's claims.
part of round

spec fn fills_every_way(jobs: [Job]) -> Bool {
  every job in jobs {
    every cell in job.channel.route {
      any other in jobs { fills(other, cell) }
    }
  }
}

// A channel on the way to one that's needed is needed too.
proof fn every_way_is_filled(rota: Rota, jobs: [Job]) {
  require every job in jobs { is_called_for(job, rota) }
  require every channel in rota.network.channels {
    if is_needed(channel, rota.served) { jobs.has(filling(channel)) }
  }

  claim fills_every_way(jobs)

  prove every request in rota.served {
    every cell in request.gate.route {
      any other in jobs { fills(other, cell) }
    }
  } by {
    prove any channel in rota.network.channels { channel.cell == cell }
  }
}

// `job` is at an earlier channel than `other`, or fills the one that `other` draws from.
spec fn goes_before(network: Network, job: Job, other: Job) -> Bool {
  any at in 0..network.channels.size {
    any later in at..network.channels.size {
      network.channels[at] == job.channel
        and network.channels[later] == other.channel
        and (at < later or (job.plot is none and other.plot is not none))
    }
  }
}

proof fn the_walk_fills_first(network: Network, walk: [Job]) {
  require fills_every_way(walk), every job in walk { network.channels.has(job.channel) }
  require every later in 0..walk.size {
    every earlier in 0..later { not goes_before(network, walk[later], walk[earlier]) }
  }

  claim fills_the_way_first(walk)

  prove every at, job in walk {
    every cell in job.channel.route {
      any earlier in 0..=at { fills(walk[earlier], cell) }
    }
  } by {
    if not fills(job, cell) and walk.find_where(it => fills(it, cell)) is some(found) {
      prove goes_before(network, walk[found], job)
    }
  }
}
