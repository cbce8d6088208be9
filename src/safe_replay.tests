import random
import ./scripts { forgotten_vote, played, random_move, recorded }
import ./server { Name, Safeguard, Server }

// The numbers of the steps that pass this test.
fn SafeReplay.steps_where(self, is_wanted: fn(Step) -> Bool) -> List<Int> {
  List.filled_by(@steps.size, at => at + 1).filter(number => is_wanted(@steps[number - 1]))
}

fn SafeReplay.marked(self) -> List<Int> { @steps_where(step => step.differs()) }

fn SafeReplay.skipped(self) -> List<Int> { @steps_where(step => step.safe is none) }

test "a vote that has become a refusal is still delivered" {
  replay = SafeReplay.of(recorded(forgotten_vote, :saved_vote))
  expect replay.marked() == [7, 8, 9, 11, 12] and replay.skipped().is_empty()
  expect replay.state_after(12) == played("t1 t5 r12 r13 v21 v31 c3 u3 r53 r54 n35 v45")
}

test "a message that was never sent is skipped, and later ones are still found" {
  replay = SafeReplay.of(recorded("t1 t5 r12 v21 h13 r54 v45", :majority))
  expect replay.marked() == [4, 5, 7] and replay.skipped() == [5]
  expect replay.state_after(5) == replay.state_after(4)
  expect replay.state_after(7) == played("t1 t5 r12 v21 r54 v45")
}

test "a heartbeat's counterpart may be a request for a later term" {
  replay = SafeReplay.of(recorded("t1 r12 v21 xh12 t1 h12", :majority))
  expect replay.marked() == [3, 4, 5, 6] and replay.skipped() == [4]
  expect replay.state_after(6) == played("t1 r12 v21 t1 r12")
}

test "the answer to a skipped message isn't mistaken for the one that was sent just before" {
  // S3 refuses S1 at step 6, and again at step 7, which is skipped. The second refusal is dropped.
  var tried = recorded("t1 r12 v21 t3 t3 r13 h13", :majority)
  _ = tried.play(:drop(tried.now().in_flight.size - 1))
  expect SafeReplay.of(tried).skipped() == [7, 8]
}

test "a drop or a duplicate is marked for its message, and not for the server that it was for" {
  replay = SafeReplay.of(recorded("t1 t2 dr12 xr12 r12 dv21 xv21", :own_vote))
  expect replay.marked() == [1, 2, 5, 6, 7]
}

test "a leader that gives up may be a candidate in the replay, which takes back its vote" {
  replay = SafeReplay.of(recorded("t1 r12 v21 g1", :majority))
  expect replay.marked() == [3, 4] and replay.skipped().is_empty()
  expect replay.state_after(4).server(:s1) == Server { term: 1 }
}

test "giving up is skipped if the server is a follower in the replay" {
  tried = recorded("t1 t5 r12 v21 t1 r51 n15 g5 t3 r34", :majority)
  replay = SafeReplay.of(tried)
  expect replay.skipped() == [8]
  expect replay.steps.map(step => (step.safe, step.differs()))
    == plain_replay(tried).map(step => (step.event, step.differs))
  expect replay.state_after(10) == played("t1 t5 r12 v21 t1 r51 n15 t3 r34")
}

test "a rewind makes no difference, and it's the current branch that's replayed" {
  var tried = recorded("t1 r12 c2", :saved_vote)
  whole = SafeReplay.of(tried)
  tried.go_to(0, 1)
  expect SafeReplay.of(tried) == whole

  _ = tried.play(:crash(:s3))
  expect SafeReplay.of(tried).moves == [:time_out(:s1), :crash(:s3)]
}

test "after thousands of timeouts that differ, drops of their requests don't" {
  moves =
    List.filled(5000, Move.time_out(:s2)) + List.filled_by(5000, done => Move.drop(19_999 - done))
  replay = SafeReplay.of(History.restore(:own_vote, [moves], 0, 0) else panic("those are allowed"))
  expect replay.marked() == List.filled_by(5000, at => at + 1) and replay.moves == moves
}

// What a plain replay has after each step.
data Expected { state: Cluster, event: Event?, differs: Bool }

// A slow model of the rules for a replay in README.md and NOTES.md, which shares no code with
// `SafeReplay`. It labels each of the safe cluster's moves with the branch's step, and looks
// through every message for a counterpart.
fn plain_replay(tried: History) -> List<Expected> {
  var mine = Cluster.new(tried.missing), safe = Cluster.new(none)
  var branch_steps = Map<Int, Int>(), all = List<Expected>()
  for move in tried.moves() {
    var same: Move? = move, is_other_message = false
    if move is :deliver(at) | :drop(at) | :duplicate(at) {
      sent = mine.in_flight.message(at)
      same = none
      for position, other in safe.in_flight.list() {
        if (other.from, other.to) == (sent.from, sent.to)
            and branch_steps.get(other.sent_at) == sent.sent_at {
          is_other_message = (other.kind, other.term) != (sent.kind, sent.term)
          same = match move {
            :deliver(_) => :deliver(position)
            :drop(_) => :drop(position)
            else => :duplicate(position)
          }
        }
      }
    }

    if move is :give_up(quitter) and safe.server(quitter).role is :follower { same = none }

    name = mine.apply(move).subject
    var event: Event? = none
    if same is some(found) {
      event = safe.apply(found)
      branch_steps[safe.step] = mine.step
    }

    is_other_server = move is not (:drop(_) | :duplicate(_))
      and essence(mine.server(name)) != essence(safe.server(name))
    differs = same is none or is_other_message or is_other_server
    all.push(Expected { state: safe, event, differs })
  }

  all
}

fn essence(one: Server) -> (server.Role, Int, Name?, List<(Int, Int)>) {
  (one.role, one.term, one.voted_for, one.tally.map(it => (Int(it.voter), it.term)).sorted())
}

test "in every lesson, each step is what a plain replay makes of it" {
  missing = each(Safeguard.all)
  var rng = random.new(1), marked = 0
  for _ in 0..150 {
    var tried = History.new(missing)
    for _ in 0..60 { _ = tried.play(random_move(tried.now(), edit rng)) }

    replay = SafeReplay.of(tried)
    expect replay.steps.map(step => step.played)
      == history.reconstruct(missing, tried.moves()).events
    for at, expected in plain_replay(tried) {
      step = replay.steps[at]
      expect Expected {
        state: replay.state_after(at + 1),
        event: step.safe,
        differs: step.differs(),
      } == expected
    }

    marked += replay.marked().size
  }

  expect marked > 0
}
