// The five servers and the network between them. Nothing happens here until the student makes a
// move, and the same moves always have the same result.
import json { Json }
import ./in_flight { InFlight }
import ./proofs/majority
import ./server { Ballot, Kind, Message, Name, Reaction, Role, Safeguard, Server }

part proofs/real_votes, proofs/cluster

// A message is named by its position among those in flight.
pub type Move =
  | deliver(Size)
  | drop(Size)
  | duplicate(Size)
  | time_out(Name)
  | crash(Name)
  | restart(Name)
  | give_up(Name)

pub Move is Json

// Why a move can't be made.
pub type Refusal = no_such_message | is_down(Name) | is_up(Name) | is_follower(Name)

// A server's becoming leader, with the votes that it had counted.
pub data Win { winner: Name, term: Int, step: Int, ballots: List<Ballot> }

pub type Happening =
  | delivered(Message, Reaction)
  | dropped(Message)
  | duplicated(Message)
  | timed_out(Reaction)
  | crashed
  | restarted
  | gave_up

// What a move did. For a move on a message, the subject is the server that it's addressed to.
pub data Event { what: Happening, subject: Name, before: Server, after: Server }

pub type Cluster {
  pub readonly missing: Safeguard?,
  pub readonly step: Int = 0,  // How many moves have been made.
  pub readonly servers: [Server; 5],
  pub readonly in_flight: InFlight = InFlight.new(),
  // Every win so far, in order. This is the checker's record, so no crash erases it.
  pub readonly wins: List<Win> = [],
  // Every vote that can't be taken back, for the proof. A candidate's own is only here once it
  // wins. A ProofOnly field would cost a Cluster its `==`.
  cast: List<Vote> = [],
}
  // With every safeguard on, no term has two winners.
  claim if @missing is none {
    every a in @wins {
      every b in @wins {
        if a.term == b.term { a.winner == b.winner }
      }
    }
  }

  // Whatever is missing, nobody leads a term without a win on record.
  claim every name: Name {
    if @servers[Int(name)].role is :leader { has_won(@wins, name, @servers[Int(name)].term) }
  }

  // A move raises the highest term by one at most, so a term can't overflow.
  claim every name: Name { @servers[Int(name)].term <= @step }
  claim @step >= 0 and every message in @in_flight.items() { message.term <= @step }

  // Messages stay in flight in the order that they were sent, so one can be found by halving.
  claim is_in_order(@in_flight.items(), @step)

  // This is why the first claim stays true.
  claim if @missing is none { is_sound(@servers, @in_flight.items(), @wins, @cast) }

pub spec fn has_won(wins: [Win], name: Name, term: Int) -> Bool {
  any win in wins { win.winner == name and win.term == term }
}

pub spec fn is_in_order(in_flight: [Message], step: Int) -> Bool {
  every i, a in in_flight {
    a.sent_at <= step and every k, b in in_flight {
      if i < k { a == b or comes_before(a, b.sent_at, b.to) }
    }
  }
}

pub fn Cluster.new(missing: Safeguard?) -> Cluster {
  claim result.missing == missing and result.step == 0
  claim result.in_flight.items().is_empty() and result.wins.is_empty()
  claim every name: Name { result.servers[Int(name)] == Server {} }

  Cluster { missing, servers: [Server {}, Server {}, Server {}, Server {}, Server {}] }
}

pub fn Cluster.server(self, name: Name) -> read Server { @servers[Int(name)] }

// The student may do anything, except to a message that isn't there or a server that isn't running.
// A follower has nothing to give up.
pub spec fn is_allowed(state: Cluster, move: Move) -> Bool {
  match move {
    :deliver(at) => at < state.in_flight.size and is_running(state, state.in_flight.items()[at].to)
    :drop(at) | :duplicate(at) => at < state.in_flight.size
    :time_out(name) | :crash(name) => is_running(state, name)
    :restart(name) => not is_running(state, name)
    :give_up(name) => state.servers[Int(name)].role is :candidate | :leader
  }
}

spec fn is_running(state: Cluster, name: Name) -> Bool {
  state.servers[Int(name)].role is not :down
}

pub spec fn becomes_leader(before: Cluster, after: Cluster, name: Name) -> Bool {
  before.servers[Int(name)].role is not :leader and after.servers[Int(name)].role is :leader
}

pub spec fn is_record_of(win: Win, state: Cluster, name: Name) -> Bool {
  win.winner == name
    and win.step == state.step
    and win.term == state.servers[Int(name)].term
    and win.ballots == state.servers[Int(name)].tally
}

pub fn Cluster.apply(edit self, move: Move) -> Event {
  claim succeeds == is_allowed(old self, move)
  claim if fails { self == old self }
  claim @missing == old @missing

  // No win is ever struck from the record.
  claim @wins.size >= (old @wins).size and @wins[..(old @wins).size] == old @wins

  // A win is recorded exactly when a server becomes leader, with its term and the votes it counted.
  claim every name: Name {
    if becomes_leader(old self, self, name) {
      @wins.size == (old @wins).size + 1 and is_record_of(@wins[@wins.size - 1], self, name)
    }
  }

  claim (any name: Name { becomes_leader(old self, self, name) }) or @wins == old @wins

  // A server that stays leader stays in the term that it won.
  claim every name: Name {
    if (old self).servers[Int(name)].role is :leader and @servers[Int(name)].role is :leader {
      @servers[Int(name)].term == (old self).servers[Int(name)].term
    }
  }

  // The event, which the screens retell, is true of its subject, and no other server changes.
  claim if succeeds {
    @step == old @step + 1
      and result.before == (old self).servers[Int(result.subject)]
      and result.after == @servers[Int(result.subject)]
      and (result.what is :delivered(_, :won)) == becomes_leader(old self, self, result.subject)
      and every name: Name {
        name == result.subject or @servers[Int(name)] == (old self).servers[Int(name)]
      }
  }

  // Giving up changes no other server, no message and no win.
  claim if move is :give_up(quitter) {
    @in_flight == old @in_flight and @wins == old @wins and every name: Name {
      name == quitter or @servers[Int(name)] == (old self).servers[Int(name)]
    }
  }

  // No vote appears from nowhere, in flight or in a tally.
  claim if succeeds { explains_votes_sent(result, old self, self) }
  claim if succeeds { explains_votes_counted(result, old self, self) }

  subject = @subject_of(move)
  before = copy @server(subject)
  match move {
    :deliver(_) | :time_out(_) | :crash(_) => if before.role is :down {
      fail Refusal.is_down(subject)
    }
    :restart(_) => if before.role is not :down { fail Refusal.is_up(subject) }
    :give_up(_) => {
      if before.role is :down { fail Refusal.is_down(subject) }
      if before.role is :follower { fail Refusal.is_follower(subject) }
    }
    :drop(_) | :duplicate(_) => {}
  }

  @step += 1
  what: Happening = match move {
    :deliver(at) => {
      message = @in_flight.message(at)
      :delivered(message, @deliver(at))
    }
    :drop(at) => :dropped(@in_flight.remove(at))
    :duplicate(at) => :duplicated(@in_flight.duplicate(at))
    :time_out(name) => :timed_out(@time_out(name))
    :crash(name) => {
      @servers[Int(name)].crash(@missing)
      :crashed
    }
    :restart(name) => {
      @servers[Int(name)].restart()
      :restarted
    }
    :give_up(name) => {
      @servers[Int(name)].give_up(name)
      :gave_up
    }
  }

  Event { what, subject, before, after: @server(subject) }
}

// The cluster after a move, or none if that's refused. A claim can't call `apply`, since it edits.
pub fn Cluster.after(self, move: Move) -> Cluster? {
  var next = copy self
  _ = next.apply(move) catch _ { return none }
  next
}

// Equal messages are copies, and doing something to one is the same move as doing it to another.
pub fn Cluster.is_same_move(self, a: Move, b: Move) -> Bool {
  a == b or match (a, b) {
    (:deliver(i), :deliver(j)) | (:drop(i), :drop(j)) | (:duplicate(i), :duplicate(j)) =>
      i < @in_flight.size and j < @in_flight.size and @in_flight.message(i) == @in_flight.message(j)
    else => false
  }
}

// The same move, made on the first copy of its message.
pub fn Cluster.on_first_copy(self, move: Move) -> Move {
  claim @is_same_move(move, result)

  match move {
    :deliver(at) => :deliver(@first_copy(at))
    :drop(at) => :drop(@first_copy(at))
    :duplicate(at) => :duplicate(@first_copy(at))
    :time_out(_) | :crash(_) | :restart(_) | :give_up(_) => move
  }
}

// Returns `at` if there's no message there, so that the move is still refused.
fn Cluster.first_copy(self, at: Size) -> Size {
  claim if at < @in_flight.size {
    result <= at
      and @in_flight.items()[result] == @in_flight.items()[at]
      and every earlier in 0..result { @in_flight.items()[earlier] != @in_flight.items()[at] }
  } else {
    result == at
  }

  message = @in_flight.get(at) else return at
  @count_sent_before(message.sent_at, message.to)
}

// The position of the first copy of what one server sent another at a step, if that's in flight.
pub fn Cluster.find_message(self, from: Name, to: Name, sent_at: Int) -> Size? {
  claim match result {
    some(at) => at < @in_flight.size and was_sent_as(@in_flight.items()[at], from, to, sent_at)
    none => every message in @in_flight.items() { not was_sent_as(message, from, to, sent_at) }
  }

  at = @count_sent_before(sent_at, to)
  found = try @in_flight.get(at)
  if found.from == from and found.to == to and found.sent_at == sent_at { at } else { none }
}

pub spec fn was_sent_as(message: Message, from: Name, to: Name, sent_at: Int) -> Bool {
  message.from == from and message.to == to and message.sent_at == sent_at
}

// How many of the messages in flight come before any that was sent to this server at this step.
fn Cluster.count_sent_before(self, sent_at: Int, to: Name) -> Size {
  claim result <= @in_flight.size and every at, message in @in_flight.items() {
    (at < result) == comes_before(message, sent_at, to)
  }

  var low: Size = 0, high: Size = @in_flight.size
  while low < high {
    middle = (low + high) / 2
    if comes_before(@in_flight.message(middle), sent_at, to) {
      low = middle + 1
    } else {
      high = middle
    }
  }

  low
}

fn comes_before(message: Message, sent_at: Int, to: Name) -> Bool {
  message.sent_at < sent_at or (message.sent_at == sent_at and Int(message.to) < Int(to))
}

fn Cluster.subject_of(self, move: Move) -> Name {
  match move {
    :deliver(at) | :drop(at) | :duplicate(at) => {
      message = @in_flight.get(at) else fail Refusal.no_such_message
      message.to
    }
    :time_out(name) | :crash(name) | :restart(name) | :give_up(name) => name
  }
}

fn Cluster.time_out(edit self, name: Name) -> Reaction {
  proved require @servers[Int(name)].term < @step
  proved require every earlier in @in_flight.items() { earlier.sent_at < @step }

  edit sender = @servers[Int(name)]
  reaction = sender.time_out(name, @step, @missing)
  if reaction.broadcast is some(kind) {
    send_to_others(edit @in_flight, kind, name, sender.term, @step)
  }

  reaction
}

fn Cluster.deliver(edit self, at: Size) -> Reaction {
  proved require every earlier in @in_flight.items() { earlier.sent_at < @step }

  message = @in_flight.remove(at)
  name = message.to
  edit receiver = @servers[Int(name)]
  reaction = receiver.receive(message, @step, @missing)
  term = receiver.term
  if reaction is :voted {
    @cast.push(Vote { voter: name, candidate: message.from, term })
  }

  if reaction is :won {
    @cast.push(Vote { voter: name, candidate: name, term })
    @wins.push(Win { winner: name, term, step: @step, ballots: receiver.tally })
  }

  if reaction.broadcast is some(kind) { send_to_others(edit @in_flight, kind, name, term, @step) }
  if reaction.reply is some(kind) {
    @in_flight.push(Message { kind, from: name, to: message.from, term, sent_at: @step })
  }

  proof if @missing is none { majorities_overlap(@wins, @cast) }
  reaction
}

fn to_others(kind: Kind, from: Name, term: Int, step: Int) -> List<Message> {
  claim every message in result {
    message.kind == kind and message.term == term and message.sent_at == step
  }

  claim every message in result { message.from != message.to }

  claim every at, message in result {
    every earlier in result[..at] { Int(earlier.to) < Int(message.to) }
  }

  Name.all.filter(to => to != from).map(to => Message { kind, from, to, term, sent_at: step })
}

fn send_to_others(edit in_flight: InFlight, kind: Kind, from: Name, term: Int, step: Int) {
  claim in_flight.items() == (old in_flight).items() + to_others(kind, from, term, step)

  for message in to_others(kind, from, term, step) { in_flight.push(message) }
}
