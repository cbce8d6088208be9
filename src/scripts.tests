// Ways for tests to choose moves: by a short script, or from generated numbers.
import ./cluster { Cluster, Move }
import ./history { History }
import ./server { Kind, Name, Safeguard }

// Reads one word of a script.
// - "t1", "c1" and "u1" time out, crash and restart S1, and "g1" makes it give up.
// - "r12" delivers the oldest request from S1 to S2. So does "v" for a vote, "n" for a refusal and
//   "h" for a heartbeat. "R12" delivers the newest request.
// - "xr12" drops that message, and "dr12" duplicates it.
pub fn parse_move(state: Cluster, word: Str) -> Move {
  match word[0] {
    't' => :time_out(name_of(word[1]))
    'c' => :crash(name_of(word[1]))
    'u' => :restart(name_of(word[1]))
    'g' => :give_up(name_of(word[1]))
    'x' => :drop(find_message(state, word[1..]))
    'd' => :duplicate(find_message(state, word[1..]))
    else => :deliver(find_message(state, word))
  }
}

fn name_of(digit: u8) -> Name { Name.all[digit - '1'] }

fn find_message(state: Cluster, word: Str) -> Size {
  kind: Kind = match word[0] {
    'r' | 'R' => :request
    'v' => :vote
    'n' => :refusal
    else => :heartbeat
  }

  from = name_of(word[1])
  to = name_of(word[2])
  fitting = state.in_flight.list().map(it => it.kind == kind and it.from == from and it.to == to)
  found = if word[0] == 'R' { fitting.find_last_where(fits => fits) } else { fitting.find(true) }
  found else panic("{word} isn't in flight")
}

// The script that elects a candidate with two voters, who are each named by their number.
pub fn elect(candidate: Int, a: Int, b: Int) -> Text {
  "R{candidate}{a} R{candidate}{b} v{a}{candidate} v{b}{candidate}"
}

pub fn played(script: Str, missing: Safeguard? = none) -> Cluster {
  var state = Cluster.new(missing)
  for word in script.words() { _ = state.apply(parse_move(state, word)) }
  state
}

pub fn recorded(script: Str, missing: Safeguard? = none) -> History {
  var tried = History.new(missing)
  for word in script.words() { _ = tried.play(parse_move(tried.now(), word)) }
  tried
}

// Turns any number into a move that's allowed. Most deliver one of the latest messages, so that
// elections get finished.
pub fn chosen_move(state: Cluster, choice: Size) -> Move {
  name = Name.all[choice / 20 % 5]
  action = choice % 20
  count = state.in_flight.size
  if action >= 3 and count > 0 {
    at = count - 1 - choice / 20 % min(count, 8)
    to = state.in_flight.message(at).to
    if action == 3 { return :drop(at) }
    if action == 4 { return :duplicate(at) }
    return if state.server(to).role is :down { :restart(to) } else { :deliver(at) }
  }

  if state.server(name).role is :down { return :restart(name) }
  if action == 1 and state.server(name).role is not :follower { return :give_up(name) }
  if action == 0 { :crash(name) } else { :time_out(name) }
}
