// Decides which questions to work on next. Each kind waits in a lane of its own, so that a queue of
// one kind doesn't hold up another.
import ./ledger { Ticket, max_open }
import ./question { Topic }

// `width` is how many run at once, which limits the memory that their answers take.
table Lane | width: Int {
  quick    | max_open
  searches | 2
  renames  | 2
}

fn lane_of(topic: Topic) -> Lane {
  match topic {
    :definition | :rename_range => :quick
    :uses(_) => :searches
    :rename(_, _) => :renames
  }
}

// Whether a question takes only a binary search, and so needs no job.
pub fn is_quick(topic: Topic) -> Bool { lane_of(topic) is :quick }

data Traffic { waiting: Deque<Ticket> = Deque(), running: List<Ticket> = [] }

pub type Schedule { lanes: List<Traffic> = List.filled(Lane.all.size, Traffic {}) }

pub fn Schedule.new() -> Schedule { Schedule {} }

pub fn Schedule.add(edit self, topic: Topic, ticket: Ticket) {
  @lanes[Int(lane_of(topic))].waiting.push_back(ticket)
}

// Forgets the questions that are no longer open, and returns those that now have room to start.
pub fn Schedule.start(edit self, is_open: fn(Ticket) -> Bool) -> List<Ticket> {
  var started = List<Ticket>()
  for lane in Lane.all {
    edit traffic = @lanes[Int(lane)]
    traffic.running.retain(ticket => is_open(ticket))
    while traffic.running.size < lane.width and traffic.waiting.pop_front() is some(ticket) {
      if is_open(ticket) {
        traffic.running.push(ticket)
        started.push(ticket)
      }
    }
  }

  started
}

pub fn Schedule.running(self) -> List<Ticket> { @lanes.flat_map(traffic => traffic.running) }
