// Decides which questions to work on next. Each kind waits in a lane of its own, so that a queue of
// one kind doesn't hold up another.
import ./ledger { Asked, Ticket }
import ./question { Topic }

// `width` is how many run at once, which limits the memory that their answers take.
pub table Lane | width: Int {
  quick        | Int.max_value()
  searches     | 2
  renames      | 2
}

pub fn lane_of(topic: Topic) -> Lane {
  match topic {
    :definition | :rename_range => :quick
    :uses(_) => :searches
    :rename(_, _) => :renames
  }
}

// Whether a question takes only a binary search, and so needs no job.
pub fn is_quick(topic: Topic) -> Bool { lane_of(topic) is :quick }

data Traffic { waiting: Deque<Ticket> = Deque(), running: List<Ticket> = [] }

pub type Schedule { lanes: List<Traffic> = List.filled(Lane.all.size, Traffic {}) }
  claim @lanes.size == Lane.all.size

  // No lane runs more than it has room for.
  claim every lane: Lane { @lanes[Int(lane)].running.size <= lane.width }

pub spec fn Schedule.waiting_in(self, lane: Lane) -> [Ticket] { @lanes[Int(lane)].waiting.items() }

pub spec fn Schedule.running_in(self, lane: Lane) -> [Ticket] { @lanes[Int(lane)].running }

pub spec fn Schedule.holds(self, lane: Lane, ticket: Ticket) -> Bool {
  @waiting_in(lane).has(ticket) or @running_in(lane).has(ticket)
}

pub fn Schedule.new() -> Schedule {
  claim every lane: Lane {
    result.running_in(lane).is_empty() and result.waiting_in(lane).is_empty()
  }

  Schedule {}
}

pub fn Schedule.add(edit self, topic: Topic, ticket: Ticket) {
  claim every lane: Lane {
    @running_in(lane) == (old self).running_in(lane)
      and @waiting_in(lane)
        == (old self).waiting_in(lane) + if lane == lane_of(topic) { [ticket] } else { [] }
  }

  @lanes[Int(lane_of(topic))].waiting.push_back(ticket)
}

// Forgets the questions that are no longer open, and returns those that now have room to start.
pub fn Schedule.start(edit self, open: Map<Ticket, Asked>) -> List<Ticket> {
  claim every ticket in result { open.has(ticket) }
  claim every lane: Lane {
    has_advanced((old @lanes)[Int(lane)], @lanes[Int(lane)], lane, open, result)
  }

  var started = List<Ticket>()
  for at, lane in Lane.all {
    invariant every each: Lane {
      if Int(each) < at {
        has_advanced((old @lanes)[Int(each)], @lanes[Int(each)], each, open, started)
      } else {
        identical(@lanes[Int(each)], (old @lanes)[Int(each)])
      }
    }

    started.append(@lanes[Int(lane)].start(lane, open))
  }

  started
}

fn Traffic.start(edit self, lane: Lane, open: Map<Ticket, Asked>) -> List<Ticket> {
  proved require @running.size <= lane.width
  claim every ticket in result { open.has(ticket) }
  claim has_advanced(old self, self, lane, open, result)

  var started = List<Ticket>()
  @running.retain(ticket => open.has(ticket))
  while @running.size < lane.width and @waiting.pop_front() is some(ticket) {
    if open.has(ticket) {
      @running.push(ticket)
      started.push(ticket)
    }
  }

  started
}

spec fn has_advanced(
  before: Traffic,
  after: Traffic,
  lane: Lane,
  open: Map<Ticket, Asked>,
  started: [Ticket],
) -> Bool {
  // No open question is dropped.
  (every ticket in before.running {
    if open.has(ticket) { after.running.has(ticket) }
  })
    and (every ticket in before.waiting.items() {
      if open.has(ticket) {
        after.waiting.items().has(ticket) or after.running.has(ticket)
      }
    })
    // None comes from anywhere else.
    and (every ticket in after.waiting.items() { before.waiting.items().has(ticket) })
    and (every ticket in after.running {
      before.running.has(ticket) or before.waiting.items().has(ticket)
    })
    // A place is only taken by an open question whose job has been started.
    and (every ticket in after.running {
      open.has(ticket) and (before.running.has(ticket) or started.has(ticket))
    })
    // A question only waits if its own lane is full.
    and after.running.size <= lane.width
    and (after.waiting.is_empty() or after.running.size == lane.width)
}

pub fn Schedule.running(self) -> List<Ticket> {
  claim every lane: Lane {
    every ticket in @running_in(lane) { result.has(ticket) }
  }

  @lanes.flat_map(traffic => traffic.running)
}
