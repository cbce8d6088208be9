// Ways for tests to choose moves: by a short script, or from generated numbers.
import random
import ./cluster { Cluster, Move }
import ./history { History }
import ./server { Kind, Name, Safeguard }

// S3 forgets its vote for S1 in a crash, and backs S5. In lesson 4, both win term 1.
pub const forgotten_vote = "t1 t5 r12 r13 v21 v31 c3 u3 r53 r54 v35 v45"

// In lesson 9, every server ends as a candidate in term 10 that has counted an old vote. That takes
// two rows of a comparison.
pub fn five_long_rows() -> Text {
  asking = "t1 r12 t2 r23 t3 r34 t4 r45 t5 r51"
  running = "{"t1 ".repeat(5)}{"t2 ".repeat(8)}{"t3 ".repeat(7)}{"t4 ".repeat(6)}{"t5 ".repeat(5)}"
  "{asking} {running} v21 v32 v43 v54 v15"
}

// Tries a rule with every safeguard on, and then with each one off.
pub fn each_lesson() -> Safeguard? {
  if each(true, false) { none } else { each(Safeguard.all) }
}

// Reads one word of a script.
// - "t1", "c1" and "u1" time out, crash and restart S1, and "g1" makes it give up.
// - "r12" delivers the oldest request from S1 to S2. So does "v" for a vote, "n" for a refusal and
//   "h" for a heartbeat. "R12" delivers the newest request.
// - "xr12" drops that message, and "dr12" duplicates it.
pub fn parse_move(state: Cluster, word: Str) -> Move {
  match word[0] {
    't' => :time_out(name_of(word[1]))
    'c' => :crash(name_of(word[1]))
    'u' => :restart(name_of(word[1]))
    'g' => :give_up(name_of(word[1]))
    'x' => :drop(position_of(state, word[1..]))
    'd' => :duplicate(position_of(state, word[1..]))
    else => :deliver(position_of(state, word))
  }
}

fn name_of(digit: u8) -> Name { Name.all[digit - '1'] }

fn position_of(state: Cluster, word: Str) -> Size {
  find_message(state, word) else panic("{word} isn't in flight")
}

// The position of the message that a word such as "R12" names, if that's in flight.
pub fn find_message(state: Cluster, word: Str) -> Size? {
  kind: Kind = match word[0] {
    'r' | 'R' => :request
    'v' => :vote
    'n' => :refusal
    else => :heartbeat
  }

  from = name_of(word[1])
  to = name_of(word[2])
  fitting = state.in_flight.list().map(it => it.kind == kind and it.from == from and it.to == to)
  if word[0] == 'R' { fitting.find_last_where(fits => fits) } else { fitting.find(true) }
}

// The script that elects a candidate with two voters, who are each named by their number.
pub fn elect(candidate: Int, a: Int, b: Int) -> Text {
  "R{candidate}{a} R{candidate}{b} v{a}{candidate} v{b}{candidate}"
}

pub fn played(script: Str, missing: Safeguard? = none) -> Cluster {
  var state = Cluster.new(missing)
  for word in script.words() { _ = state.apply(parse_move(state, word)) }
  state
}

pub fn recorded(script: Str, missing: Safeguard? = none) -> History {
  var tried = History.new(missing)
  for word in script.words() { _ = tried.play(parse_move(tried.now(), word)) }
  tried
}

// Turns any number into a move that's allowed. Most deliver one of the latest messages, so that
// elections get finished.
pub fn chosen_move(state: Cluster, choice: Size) -> Move {
  name = Name.all[choice / 20 % 5]
  action = choice % 20
  count = state.in_flight.size
  if action >= 3 and count > 0 {
    at = count - 1 - choice / 20 % min(count, 8)
    to = state.in_flight.message(at).to
    if action == 3 { return :drop(at) }
    if action == 4 { return :duplicate(at) }
    return if state.server(to).role is :down { :restart(to) } else { :deliver(at) }
  }

  if state.server(name).role is :down { return :restart(name) }
  if action == 1 and state.server(name).role is not :follower { return :give_up(name) }
  if action == 0 { :crash(name) } else { :time_out(name) }
}

pub fn random_move(state: Cluster, edit rng: random.Rng) -> Move {
  chosen_move(state, rng.below(10_000))
}
