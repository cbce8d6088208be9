// A branch's moves, made again on servers that have every safeguard.
//
// Steps have the branch's numbers, from 1. The safe cluster doesn't count a step that's skipped, so
// its own numbers, such as a message's `sent_at`, may be lower.
import ./checker
import ./cluster { Cluster, Event, Move }
import ./history { History }
import ./server { Message, Name }

pub data Step {
  played: Event,
  safe: Event?,      // This is none if the step is skipped.
  safe_moves: Size,  // How many moves the safe cluster has made, once this step is over.
}

pub type SafeReplay {
  pub readonly steps: List<Step>,
  pub readonly moves: List<Move>,  // One for each step that isn't skipped.
}
  claim history.is_playable(none, @moves)
  claim every step in @steps { step.safe_moves <= @moves.size }
  claim every at, step in @steps { step.safe_moves == count_made(@steps[..=at]) }
  claim @moves.size == count_made(@steps)

spec fn count_made(steps: [Step]) -> Int { steps.count(step => step.safe is not none) }

// Replays the whole of the current branch, including any moves that have been rewound.
pub fn SafeReplay.of(tried: History) -> SafeReplay {
  claim result.steps.size == tried.moves().size

  var played = Cluster.new(tried.missing), safe = Cluster.new(none)
  var steps = List<Step>(), moves = List<Move>()
  for at, move in tried.moves() {
    invariant history.is_outcome(played, tried.missing, tried.moves()[..at]) and played.step == at
    invariant history.is_outcome(safe, none, moves) and safe.step == moves.size <= at

    // Each move so far has a step, which counts only safe moves that have been made.
    invariant steps.size == at and every step in steps { step.safe_moves <= moves.size }
    invariant moves.size == count_made(steps)

    // This is why the safe cluster never refuses a move.
    invariant every name: Name {
      (played.server(name).role is :down) == (safe.server(name).role is :down)
    }

    proof history.start_is_playable(tried.missing, tried.moves(), at + 1)
    event = history.redo(edit played, move)
    var safe_event: Event? = none
    if safe_move(event, steps, safe) is some(same) {
      safe_event = history.redo(edit safe, same)
      moves.push(same)
    }

    steps.push(Step { played: event, safe: safe_event, safe_moves: moves.size })
  }

  SafeReplay { steps, moves }
}

// Returns none if the move was on a message that has no counterpart, or if the server that gave up
// is a follower in the safe cluster.
fn safe_move(played: Event, earlier: [Step], safe: Cluster) -> Move? {
  claim match result {
    some(move) => does_the_same(move, played, earlier, safe)
    none if played.what is :gave_up => safe.server(played.subject).role is :follower
    none => message_of(played) is some(message)
      and every other in safe.in_flight.items() { not is_counterpart(other, message, earlier) }
  }

  match played.what {
    :delivered(message, _) => :deliver(try find_counterpart(message, earlier, safe))
    :dropped(message) => :drop(try find_counterpart(message, earlier, safe))
    :duplicated(message) => :duplicate(try find_counterpart(message, earlier, safe))
    :timed_out(_) => :time_out(played.subject)
    :crashed => :crash(played.subject)
    :restarted => :restart(played.subject)
    :gave_up if safe.server(played.subject).role is :follower => none
    :gave_up => :give_up(played.subject)
  }
}

spec fn does_the_same(move: Move, played: Event, earlier: [Step], safe: Cluster) -> Bool {
  match (move, played.what) {
    (:deliver(at), :delivered(message, _))
      | (:drop(at), :dropped(message))
      | (:duplicate(at), :duplicated(message)) =>
        at < safe.in_flight.size and is_counterpart(safe.in_flight.items()[at], message, earlier)
    (:time_out(name), :timed_out(_)) | (:crash(name), :crashed) | (:restart(name), :restarted) =>
      name == played.subject
    (:give_up(name), :gave_up) => name == played.subject and safe.server(name).role is not :follower
    else => false
  }
}

// `other` has the same sender and receiver, and the safe cluster sent it at the same step.
spec fn is_counterpart(other: Message, message: Message, earlier: [Step]) -> Bool {
  other.from == message.from
    and other.to == message.to
    and earlier.get(message.sent_at - 1) is some(sending)
    and sending.safe is not none
    and other.sent_at == sending.safe_moves
}

fn find_counterpart(message: Message, earlier: [Step], safe: Cluster) -> Size? {
  // A skipped step sends nothing, and its `safe_moves` belongs to a step before it.
  sending = earlier[message.sent_at - 1]
  if sending.safe is none { return none }
  safe.find_message(message.from, message.to, sending.safe_moves)
}

// The moves that the safe cluster has made once this step is over.
pub fn SafeReplay.moves_through(self, step: Size) -> [Move] {
  claim history.is_playable(none, result)

  count = @steps[step - 1].safe_moves
  proof history.start_is_playable(none, @moves, count)
  @moves[..count]
}

pub fn SafeReplay.state_after(self, step: Size) -> Cluster {
  claim history.is_outcome(result, none, @moves_through(step))
  claim not checker.has_rivals(result.wins)

  history.reconstruct(none, @moves_through(step)).state
}

// The first step after this one that's marked "≠". Pass 0 for the first of all.
pub fn SafeReplay.difference_after(self, step: Size) -> Size? {
  step + 1 + try @steps[step..].find_where(later => later.differs())
}

pub fn SafeReplay.difference_before(self, step: Size) -> Size? {
  1 + try @steps[..step - 1].find_last_where(earlier => earlier.differs())
}

// Whether the step is marked "≠".
pub fn Step.differs(self) -> Bool {
  safe = @safe else return true
  if message_of(@played) is some(mine) and message_of(safe) is some(counterpart) {
    if mine.kind != counterpart.kind or mine.term != counterpart.term { return true }
  }

  if @played.what is :dropped(_) | :duplicated(_) { return false }
  not @played.after.is_alike(safe.after)
}

fn message_of(event: Event) -> Message? {
  match event.what {
    :delivered(message, _) | :dropped(message) | :duplicated(message) => message
    :timed_out(_) | :crashed | :restarted | :gave_up => none
  }
}
