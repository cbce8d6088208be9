// One server's part in the election: what it does at a timeout, a message or a crash, and how it
// gives up.
//
// Each rule that a lesson can remove is marked by a test of `missing`.

part proofs/server

pub table Name | label: Str {
  s1           | "S1"
  s2           | "S2"
  s3           | "S3"
  s4           | "S4"
  s5           | "S5"
}

pub type Safeguard =
  | one_vote         // A server votes for one candidate in each term.
  | majority         // It takes three votes to win.
  | saved_vote       // A server remembers its vote across a crash.
  | own_vote         // A candidate's vote for itself is its vote for that term.
  | distinct_voters  // Each voter is counted once.
  | kept_vote        // A server keeps its vote when it starts to follow the term's leader.
  | saved_term       // A server remembers its term across a crash.
  | current_votes    // A vote counts only in the term that it was cast in.

pub type Role = follower | candidate | leader | down
pub type Kind = request | vote | refusal | heartbeat

// `term` is the sender's when it sent the message, at the step `sent_at`.
pub data Message { kind: Kind, from: Name, to: Name, term: Int, sent_at: Int }

// A vote that a candidate has counted. The steps are only there for the checker's trace.
pub data Ballot { voter: Name, term: Int, cast_at: Int, counted_at: Int }

pub data Server {
  role: Role = :follower,
  term: Int = 0,
  voted_for: Name? = none,
  tally: List<Ballot> = [],
}

// What a server did, and the kind of message that it sends back or to all the others.
pub table Reaction  | reply: Kind? | broadcast: Kind? {
  stood             | none         | :request
  sent_heartbeats   | none         | :heartbeat
  voted             | :vote        | none
  already_voted     | :refusal     | none
  refused_old_term  | :refusal     | none
  counted           | none         | none
  won               | none         | :heartbeat
  ignored_old_vote  | none         | none
  ignored_repeat    | none         | none
  ignored_late_vote | none         | none
  heard_refusal     | none         | none
  followed          | none         | none
  met_rival         | none         | none
}

// Whether a comparison or a replay calls two servers the same. The order of the counted votes and
// their steps don't matter, but a voter that was counted twice does.
pub fn Server.is_alike(self, other: Server) -> Bool {
  claim result
    == ((@role, @term, @voted_for) == (other.role, other.term, other.voted_for)
      and every voter: Name {
        every term: Int {
          count_votes(self, voter, term) == count_votes(other, voter, term)
        }
      })

  @role == other.role
    and @term == other.term
    and @voted_for == other.voted_for
    and @tally.all(ballot => @count_like(ballot) == other.count_like(ballot))
    and other.tally.all(ballot => @count_like(ballot) == other.count_like(ballot))
}

fn Server.count_like(self, ballot: Ballot) -> Int {
  @tally.count(counted => counted.voter == ballot.voter and counted.term == ballot.term)
}

spec fn count_votes(one: Server, voter: Name, term: Int) -> Int {
  one.tally.count(ballot => ballot.voter == voter and ballot.term == term)
}

pub fn votes_to_win(missing: Safeguard?) -> Int {
  if missing == :majority { 2 } else { 3 }
}

// A leader's timer sends heartbeats. Anyone else's starts an election in the next term.
pub fn Server.time_out(edit self, name: Name, step: Int, missing: Safeguard?) -> Reaction {
  if @role is :leader { return :sent_heartbeats }

  @role = :candidate
  @term += 1
  @voted_for = if missing == :own_vote { none } else { name }
  @tally = [Ballot { voter: name, term: @term, cast_at: step, counted_at: step }]
  :stood
}

// Only what's on the disk survives, which should be the term and the vote.
pub fn Server.crash(edit self, missing: Safeguard?) {
  self = Server {
    role: :down,
    term: if missing == :saved_term { 0 } else { @term },
    voted_for: if missing == :saved_vote { none } else { @voted_for },
  }
}

pub fn Server.restart(edit self) { @role = :follower }

// A candidate's own vote has only been counted in the tally that it forgets here, so it's free to
// give again. A leader's has elected it, and giving that to a rival could elect a second winner.
pub fn Server.give_up(edit self, name: Name) {
  claim @role is :follower and @term == old @term and @tally.is_empty()
  claim if old @role is :candidate and old @voted_for == name {
    @voted_for is none
  } else {
    @voted_for == old @voted_for
  }

  if @role is :candidate and @voted_for == name { @voted_for = none }
  @role = :follower
  @tally = []
}

pub fn Server.receive(edit self, message: Message, step: Int, missing: Safeguard?) -> Reaction {
  // Any news of a later term makes a server a follower in it, with its vote still to give.
  if message.term > @term { self = Server { term: message.term } }

  match message.kind {
    :request => @answer_request(message, missing)
    :vote => @count_vote(message, step, missing)
    :refusal => :heard_refusal
    :heartbeat => @hear_leader(message, missing)
  }
}

fn Server.answer_request(edit self, request: Message, missing: Safeguard?) -> Reaction {
  if request.term < @term { return :refused_old_term }

  is_promised = @voted_for is some(chosen) and chosen != request.from
  if is_promised and missing != :one_vote { return :already_voted }

  @voted_for = request.from
  :voted
}

fn Server.count_vote(edit self, vote: Message, step: Int, missing: Safeguard?) -> Reaction {
  if @role is not :candidate { return :ignored_late_vote }
  if vote.term < @term and missing != :current_votes { return :ignored_old_vote }

  is_repeat = @tally.any(ballot => ballot.voter == vote.from)
  if is_repeat and missing != :distinct_voters { return :ignored_repeat }

  @tally.push(Ballot { voter: vote.from, term: vote.term, cast_at: vote.sent_at, counted_at: step })
  if @tally.size < votes_to_win(missing) { return :counted }

  @role = :leader
  :won
}

fn Server.hear_leader(edit self, heartbeat: Message, missing: Safeguard?) -> Reaction {
  if heartbeat.term < @term { return :refused_old_term }
  if @role is :leader { return :met_rival }

  @role = :follower
  @tally = []
  if missing == :kept_vote { @voted_for = none }
  :followed
}
