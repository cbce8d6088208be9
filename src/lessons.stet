// The lessons: which safeguard each one removes, what it tells the student, and when it's won.
import ./checker
import ./cluster { Cluster, Move }
import ./history { History }
import ./server { Name, Safeguard }

part proofs/lessons

pub table Lesson | missing: Safeguard? | title: Str {
  warm_up        | none                | "A harmless scare"
  generous_voter | :one_vote           | "The generous voter"
  two_is_enough  | :majority           | "Two is enough"
  forgotten_vote | :saved_vote         | "The forgotten vote"
  own_vote       | :own_vote           | "The candidate's own vote"
  echo           | :distinct_voters    | "The echo"
  clean_slate    | :kept_vote          | "A clean slate"
  forgotten_term | :saved_term         | "The forgotten term"
  late_mail      | :current_votes      | "Late mail"
}

pub table rule(safeguard: Safeguard) -> Str {
  :one_vote        => "one vote in each term"
  :majority        => "a majority"
  :saved_vote      => "saving the vote"
  :own_vote        => "recording its own vote"
  :distinct_voters => "counting each voter once"
  :kept_vote       => "keeping the vote all term"
  :saved_term      => "saving the term"
  :current_votes   => "checking a vote's term"
}

// One line, which stays on the screen during the lesson.
pub table challenge(lesson: Lesson) -> Str {
  :warm_up        => "Every safeguard is on. Get a stale leader: one whose rival won a later term."
  :generous_voter => "A server votes for everyone who asks. Give one term two winners."
  :two_is_enough  => "Two votes win, instead of three. Give one term two winners."
  :forgotten_vote => "A crash makes a server forget its vote. Give one term two winners."
  :own_vote       => "A candidate doesn't record its own vote. Give one term two winners."
  :echo           => "Candidates count votes, not voters. Give one term two winners."
  :clean_slate    => "A leader's heartbeat clears a server's vote. Give one term two winners."
  :forgotten_term => "A crash resets a server's term to 0. Give one term two winners."
  :late_mail      => "Votes from earlier terms still count. Give one term two winners."
}

pub table story(lesson: Lesson) -> Str {
  :warm_up        => "You are the network: nothing is delivered and no timer fires until you say so. A server that times out starts a new term and asks for votes, and three votes of the five win it. Elect a leader, and then elect another behind its back. Then try as hard as you like to give one term two winners. It can't be done here."
  :generous_voter => "A server should give one vote in each term, to the first candidate that asks. These servers say yes to anyone whose term is up to date."
  :two_is_enough  => "Waiting for three votes is slow when servers are down, so someone has lowered the bar to two. Every server still votes once, and every count is honest."
  :forgotten_vote => "A server should write its vote to disk before it answers. These servers save their term, but keep their vote only in memory."
  :own_vote       => "A candidate starts its count at one, for itself. These candidates do that, but never note that their vote for the term is spent."
  :echo           => "A network may deliver a message twice, so a candidate should keep track of who has voted for it. These candidates just add one for each vote that arrives."
  :clean_slate    => "A server that hears from its term's leader becomes a follower. These servers reuse their code for starting a new term to do that, and it also clears their vote."
  :forgotten_term => "These servers carefully write their vote to disk, but not the term that it belongs to. After a crash they start again from term 0."
  :late_mail      => "A vote is a promise about one term. These candidates count any vote that's addressed to them, however long ago it was cast."
}

// Each hint gives away more than the one before.
pub table hints(lesson: Lesson) -> [Str; 3] {
  :warm_up        => [
    "Press 1 and t to time out S1. Deliver two of its requests with Enter, and then the two votes that come back.",
    "Left to itself, a leader steps down only when a message tells it of a later term, and you decide what it hears.",
    "Once S1 leads, time out S2. Deliver its requests to S3 and S4 and then their votes, and nothing to S1.",
  ]
  :generous_voter => [
    "Start with two candidates in one term: time out two servers before you deliver anything.",
    "Any two groups of three share a server. Ask that server twice.",
    "Time out S1 and S5. Get S1 the votes of S2 and S3, and S5 those of S3 and S4. Deliver no heartbeats.",
  ]
  :two_is_enough  => [
    "Nobody has to vote twice. Can two groups of two avoid each other?",
    "Act as if the network were cut in two, with a candidate on each side.",
    "Time out S1 and S5. Get S1 the vote of S2, and S5 that of S4.",
  ]
  :forgotten_vote => [
    "Two majorities always share a voter. What would make it say yes a second time?",
    "With two candidates in one term, crash a voter between their requests.",
    "Time out S1 and S5. Elect S1 with S2 and S3. Crash and restart S3, and elect S5 with S3 and S4.",
  ]
  :own_vote       => [
    "Time out a server, and look at whom it says it has voted for.",
    "The voter that two majorities share can be one of the candidates.",
    "Time out S1 and S5. Elect S1 with S2 and S3, and then S5 with S4 and S1 itself.",
  ]
  :echo           => [
    "Press d to duplicate a message in flight.",
    "A candidate needs only one friend, if that friend is heard twice.",
    "Time out S1 and S5. Duplicate S2's vote for S1 and deliver both, and do the same with S4's for S5.",
  ]
  :clean_slate    => [
    "Elect a leader, deliver a heartbeat to one of its voters, and watch that server's vote.",
    "Keep a rival's requests in flight until the election seems to be over.",
    "Time out S1 and S5. Elect S1 with S2 and S3. Deliver its heartbeat to S3, and elect S5 with S3 and S4.",
  ]
  :forgotten_term => [
    "The vote survives a crash. But what happens to a vote when its server enters a new term?",
    "To a server that has restarted, term 1 is new again. It could even run in it.",
    "Elect S1 with S2 and S3. Crash and restart S3, time it out, and elect it with S4 and S5.",
  ]
  :late_mail      => [
    "A vote that you hold back stays good. Its voter is free again in the next term.",
    "Time out a candidate again while its votes are in flight. Its rival has to reach that term too.",
    "Time out S1, and hold the votes of S2 and S3. Time it out again, and deliver them. Time out S5 twice, and elect it with S3 and S4.",
  ]
}

// The first lesson's goal is a stale leader, and any other's is two winners of one term.
pub spec fn is_goal(lesson: Lesson, state: Cluster) -> Bool {
  if lesson is :warm_up {
    any name: Name { checker.is_stale(state, name) }
  } else {
    checker.has_rivals(state.wins)
  }
}

pub spec fn reaches_goal(lesson: Lesson, missing: Safeguard?, moves: [Move]) -> Bool {
  any step in 0..=moves.size {
    history.outcome(missing, moves[..step]) is some(state) and is_goal(lesson, state)
  }
}

pub fn Lesson.is_met_by(self, state: Cluster) -> Bool {
  claim if self is not :warm_up or state.missing is none { result == is_goal(self, state) }

  verdict = checker.verdict(state)
  if self is :warm_up { verdict is :scare(_) } else { verdict is :failure(_) }
}

// A lesson stays won if its goal was met at any moment of any branch.
pub fn Lesson.is_won_in(self, tried: History) -> Bool {
  claim result == any moves in tried.branches { reaches_goal(self, tried.missing, moves) }

  tried.branches.any(moves => @is_won_by(tried.missing, moves))
}

fn Lesson.is_won_by(self, missing: Safeguard?, moves: [Move]) -> Bool {
  proved require history.is_playable(missing, moves)

  claim result == reaches_goal(self, missing, moves)

  // A failure lasts to the end of its branch, but a scare starts with a win and may pass.
  if self is not :warm_up {
    proof failure_lasts(self, missing, moves)
    return @is_met_by(history.reconstruct(missing, moves).state)
  }

  var state = Cluster.new(missing)
  for at, move in moves {
    invariant history.is_outcome(state, missing, moves[..at])
    invariant not reaches_goal(self, missing, moves[..at])  // Or it would have returned.

    proof history.start_is_playable(missing, moves, at + 1)
    event = history.redo(edit state, move)
    if event.what is :delivered(_, :won) and checker.scare_in(state) is not none { return true }
  }

  false
}
