// The keeper's second decision: the order and the length of the day's turns.
import ./cell { Cell }
import ./network { Channel, Network, branches_are_unbroken }
import ./rota {
  Request, Rota, cost, day_minutes, fill_minutes, is_needed, minutes_needed, total_filling,
  total_thirst,
}

part proofs/round

// The water either goes through a channel's gate into `plot`, or just fills that channel.
pub data Job { channel: Channel, plot: Cell?, minutes: Int }

// The cell that the water is running into.
pub fn Job.cell(self) -> Cell { @plot else @channel.cell }

// `start` counts minutes from dawn.
pub data Turn { job: Job, start: Int }

pub fn Turn.end(self) -> Int { @start + @job.minutes }

pub type Round { pub readonly turns: List<Turn> }
  // The turns make up exactly one day, with no gap and no overlap.
  claim @turns.sum(turn => turn.job.minutes) == day_minutes
  claim @turns.size > 0 and @turns[0].start == 0
  claim every turn in @turns { turn.job.minutes > 0 }
  claim every at in 1..@turns.size { @turns[at].start == @turns[at - 1].end() }
  // Once the keeper has left the branch below any channel, the water never goes back into it.
  claim branches_are_unbroken(@turns.map(turn => turn.job.channel))
  // Water only runs through channels that have filled.
  claim fills_the_way_first(@turns.map(turn => turn.job))
  // No plot has two turns, and no channel is filled twice.
  claim @turns.all_distinct(turn => purpose(turn.job))

spec fn fills_the_way_first(jobs: [Job]) -> Bool {
  every at, job in jobs {
    every cell in job.channel.route {
      any earlier in 0..=at { fills(jobs[earlier], cell) }
    }
  }
}

spec fn fills(job: Job, cell: Cell) -> Bool { job.plot is none and job.channel.cell == cell }

// Whether the job is a filling, and which cell it is for.
pub spec fn purpose(job: Job) -> (Bool, Cell) { (job.plot is none, job.plot else job.channel.cell) }

// The job waters a plot that's served, through that plot's own gate, or fills a channel on the way.
spec fn is_called_for(job: Job, rota: Rota) -> Bool {
  rota.network.channels.has(job.channel) and any request in rota.served {
    if job.plot is none {
      request.gate.route.has(job.channel.cell) and job.minutes == 15
    } else {
      meets(job, request)
        and job.channel == request.gate
        and is_share_by_thirst(job.minutes, request, rota)
    }
  }
}

// To within a minute, the plot's part of the spare time is its part of all the thirst.
spec fn is_share_by_thirst(minutes: Int, request: Request, rota: Rota) -> Bool {
  opaque
  whole = rota.served.sum(it => it.thirst)
  spare = 24 * 60 - cost(rota.network, rota.served)
  -whole < (minutes - request.thirst) * whole - spare * request.thirst < whole
}

spec fn meets(job: Job, request: Request) -> Bool {
  job.plot == request.plot and job.minutes >= request.thirst
}

pub fn Round.new(rota: Rota) -> Round {
  // Each plot that's served, and so each that was dry yesterday, has a turn as long as it needs.
  claim every request in rota.served {
    any turn in result.turns { meets(turn.job, request) }
  }

  // Each channel on the way to such a plot costs its filling time.
  claim every channel in rota.network.channels {
    if is_needed(channel, rota.served) {
      any turn in result.turns { turn.job == filling(channel) }
    }
  }

  // Nothing else takes any time.
  claim every turn in result.turns { is_called_for(turn.job, rota) }

  jobs = fillings(rota) + waterings(rota)
  proof every_way_is_filled(rota, jobs)
  walk = in_walking_order(rota.network, jobs)
  prove walk.all_distinct(job => purpose(job))
  Round { turns: end_to_end(walk) }
}

// The turn that's under way at a minute of the day.
pub fn Round.turn_at(self, minute: Int) -> read Turn {
  require 0 <= minute < day_minutes
  claim @turns.has(result) and result.start <= minute < result.start + result.job.minutes

  @turns[@turns.partition_point(turn => turn.end() <= minute)]
}

// The keeper lingers at some channels and passes others by, but never turns back, and so breaks no
// branch.
fn in_walking_order(network: Network, jobs: [Job]) -> List<Job> {
  proved require every job in jobs { network.channels.has(job.channel) }
  proved require fills_every_way(jobs)
  claim is_permutation(result, jobs)
  claim fills_the_way_first(result)
  claim branches_are_unbroken(result.map(job => job.channel))

  walk = jobs.sorted_by(job => place_on_walk(network, job))
  prove every later in 0..walk.size {
    every earlier in 0..later { not goes_before(network, walk[later], walk[earlier]) }
  }

  proof the_walk_fills_first(network, walk)
  walk
}

// The keeper fills a channel, opens each of its gates, and then walks on.
fn place_on_walk(network: Network, job: Job) -> Int {
  at = network.channels.find(job.channel) else panic("the job's channel isn't in the network")
  2 * at + if job.plot is none { 0 } else { 1 }
}

fn fillings(rota: Rota) -> List<Job> {
  claim every job in result { job.plot is none and is_called_for(job, rota) }
  claim result.all_distinct(job => purpose(job))
  claim result.sum(job => job.minutes) == total_filling(rota.network, rota.served)
  claim every job in result { job.minutes > 0 and rota.network.channels.has(job.channel) }
  claim every channel in rota.network.channels {
    if is_needed(channel, rota.served) { result.has(filling(channel)) }
  }

  needed = rota.network.channels.filter(channel => is_needed(channel, rota.served))
  needed.map(filling)
}

fn filling(channel: Channel) -> Job { Job { channel, plot: none, minutes: fill_minutes } }

// Spare time is shared in proportion to thirst. Each plot passes on its fraction of a minute to the
// next, so that none is lost in rounding.
fn waterings(rota: Rota) -> List<Job> {
  claim every job in result { job.plot is not none and is_called_for(job, rota) }
  claim result.all_distinct(job => purpose(job))
  claim result.sum(job => job.minutes) == day_minutes - total_filling(rota.network, rota.served)
  claim every job in result { job.minutes > 0 and rota.network.channels.has(job.channel) }
  claim every request in rota.served {
    any job in result { meets(job, request) }
  }

  spare = day_minutes - minutes_needed(rota.network, rota.served)
  whole = total_thirst(rota.served)
  var jobs = List<Job>(), carried = 0
  for at, request in rota.served {
    invariant jobs.size == at and every i in 0..at {
      meets(jobs[i], rota.served[i])
        and jobs[i].channel == rota.served[i].gate
        and is_share_by_thirst(jobs[i].minutes, rota.served[i], rota)
    }

    invariant 0 <= carried < whole
    invariant (jobs.sum(job => job.minutes) - total_thirst(rota.served[..at])) * whole + carried
      == spare * total_thirst(rota.served[..at])

    due = spare * request.thirst + carried
    prove is_share_by_thirst(request.thirst + due / whole, request, rota)
    jobs.push(Job {
      channel: request.gate,
      plot: request.plot,
      minutes: request.thirst + due / whole,
    })

    carried = due % whole
  }

  jobs
}

fn end_to_end(jobs: [Job]) -> List<Turn> {
  claim result.size == jobs.size
  claim result.sum(turn => turn.job.minutes) == jobs.sum(job => job.minutes)
  claim every at, job in jobs { result[at].job == job }
  claim every at, turn in result {
    turn.start == if at == 0 { 0 } else { result[at - 1].end() }
  }

  var turns = List<Turn>(), start = 0
  for job in jobs {
    turns.push(Turn { job, start })
    start += job.minutes
  }

  turns
}
