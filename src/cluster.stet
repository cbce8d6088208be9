// The five servers and the network between them. Nothing happens here until the student makes a
// move, and the same moves always have the same result.
import ./server { Ballot, Kind, Message, Name, Reaction, Role, Safeguard, Server }

// A message is named by its position among those in flight.
pub type Move =
  | deliver(Size)
  | drop(Size)
  | duplicate(Size)
  | time_out(Name)
  | crash(Name)
  | restart(Name)

// Why a move can't be made.
pub type Refusal = no_such_message | is_down(Name) | is_up(Name)

// A server's becoming leader, with the votes that it had counted.
pub data Win { winner: Name, term: Int, step: Int, ballots: List<Ballot> }

pub type Happening =
  | delivered(Message, Reaction)
  | dropped(Message)
  | duplicated(Message)
  | timed_out(Reaction)
  | crashed
  | restarted

// What a move did. For a move on a message, the subject is the server that it's addressed to.
pub data Event { what: Happening, subject: Name, before: Server, after: Server }

pub type Cluster {
  pub readonly missing: Safeguard?,
  pub readonly step: Int = 0,  // How many moves have been made.
  pub readonly servers: [Server; 5],
  pub readonly in_flight: List<Message> = [],
  // Every win so far, in order. This is the checker's record, so no crash erases it.
  pub readonly wins: List<Win> = [],
}

pub fn Cluster.new(missing: Safeguard?) -> Cluster {
  Cluster { missing, servers: [Server {}, Server {}, Server {}, Server {}, Server {}] }
}

pub fn Cluster.server(self, name: Name) -> read Server { @servers[Int(name)] }

pub fn Cluster.apply(edit self, move: Move) -> Event {
  subject = @subject_of(move)
  before = copy @server(subject)
  match move {
    :deliver(_) | :time_out(_) | :crash(_) => if before.role is :down {
      fail Refusal.is_down(subject)
    }
    :restart(_) => if before.role is not :down { fail Refusal.is_up(subject) }
    :drop(_) | :duplicate(_) => {}
  }

  @step += 1
  what: Happening = match move {
    :deliver(at) => {
      message = @in_flight[at]
      :delivered(message, @deliver(at))
    }
    :drop(at) => :dropped(@in_flight.remove(at))
    :duplicate(at) => {
      message = @in_flight[at]
      @in_flight.insert(at + 1, message)
      :duplicated(message)
    }
    :time_out(name) => :timed_out(@time_out(name))
    :crash(name) => {
      @servers[Int(name)].crash(@missing)
      :crashed
    }
    :restart(name) => {
      @servers[Int(name)].restart()
      :restarted
    }
  }

  Event { what, subject, before, after: @server(subject) }
}

fn Cluster.subject_of(self, move: Move) -> Name {
  match move {
    :deliver(at) | :drop(at) | :duplicate(at) => {
      message = @in_flight.get(at) else fail Refusal.no_such_message
      message.to
    }
    :time_out(name) | :crash(name) | :restart(name) => name
  }
}

fn Cluster.time_out(edit self, name: Name) -> Reaction {
  edit sender = @servers[Int(name)]
  reaction = sender.time_out(name, @step, @missing)
  if reaction.broadcast is some(kind) {
    @in_flight.append(to_others(kind, name, sender.term, @step))
  }

  reaction
}

fn Cluster.deliver(edit self, at: Size) -> Reaction {
  message = @in_flight.remove(at)
  name = message.to
  edit receiver = @servers[Int(name)]
  reaction = receiver.receive(message, @step, @missing)
  term = receiver.term
  if reaction is :won {
    @wins.push(Win { winner: name, term, step: @step, ballots: receiver.tally })
  }

  if reaction.broadcast is some(kind) { @in_flight.append(to_others(kind, name, term, @step)) }
  if reaction.reply is some(kind) {
    @in_flight.push(Message { kind, from: name, to: message.from, term, sent_at: @step })
  }

  reaction
}

fn to_others(kind: Kind, from: Name, term: Int, step: Int) -> List<Message> {
  Name.all.filter(to => to != from).map(to => Message { kind, from, to, term, sent_at: step })
}
