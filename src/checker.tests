import random
import ./cluster { Event }
import ./scripts { each_lesson, forgotten_vote, played, random_move }
import ./server { Safeguard }

fn faults_after(script: Str, missing: Safeguard) -> List<Fault> {
  :failure(found) = verdict(played(script, missing)) else panic("the election didn't break")
  found.faults()
}

test "a split vote, one leader, and a leader that was replaced and knows it are all calm" {
  expect verdict(played("")) == :calm
  expect verdict(played("t1 t2 r13 r24 v31 v42")) == :calm
  expect verdict(played("t1 r12 r13 v21 v31")) == :calm
  expect verdict(played("t1 r12 r13 v21 v31 t2 r23 r24 v32 v42 h21")) == :calm
}

test "a stale leader is only a scare, whatever is missing" {
  missing = each_lesson()
  state = played("t1 r12 r13 v21 v31 t2 r23 r24 v32 v42", missing)
  expect verdict(state) is :scare(found) and found.stale == [:s1] and found.latest.winner == :s2
}

test "a leader is stale even if the later term was won first, or its winner has crashed" {
  state = played("t1 r12 r13 t2 r23 r24 v32 v42 v21 v31 {each("", "c2")}")
  expect verdict(state) is :scare(found) and found.stale == [:s1] and found.latest.winner == :s2
}

test "every stale leader is listed, and none is stale just because a later term has begun" {
  two_terms = "t1 r12 r13 v21 v31 t2 r23 r24 v32 v42 t3"
  expect verdict(played(two_terms)) is :scare(found) and found.stale == [:s1]
  state = played("{two_terms} r34 r35 v43 v53")
  expect verdict(state) is :scare(later) and later.stale == [:s1, :s2] and later.latest.term == 3
}

test "of two broken terms, the one that broke first is reported" {
  // S4's vote for S5 in term 1 is held back until term 2 has had two winners.
  state = played("t1 t5 r12 v21 r54 t2 t4 r23 v32 r41 v14 v45", :majority)
  expect state.wins.map(win => win.term) == [1, 2, 2, 1]
  expect verdict(state) is :failure(found)
    and found.wins.map(win => (win.winner, win.step)) == [(Name.s2, 9), (:s4, 11)]
}

test "a forgotten vote is traced to the voter that forgot" {
  found = verdict(played(forgotten_vote, :saved_vote))
  expect found is :failure(failure) and failure.faults() == [:double_vote(:s3)]
  expect found.blamed() == [
    Ballot { voter: :s3, term: 1, cast_at: 4, counted_at: 6 },
    Ballot { voter: :s3, term: 1, cast_at: 9, counted_at: 11 },
  ]
}

test "it's a failure even if the two winners never lead at once" {
  expect faults_after("t1 t5 r12 r13 v21 v31 c1 r53 r54 v35 v45 c5", :one_vote).size == 1
}

test "a failure outranks a later scare" {
  state = played("t1 t5 r12 v21 r54 v45 t2 r23 v32", :majority)
  expect scare_in(state) is not none and verdict(state) is :failure(_)
}

test "one server that wins a term twice isn't a failure" {
  state = played("t1 r12 r13 v21 v31 c1 u1 t1 r14 r15 v41 v51", :saved_term)
  expect state.wins.map(win => win.term) == [1, 1] and verdict(state) == :calm
}

test "a voter in both tallies isn't blamed for an honest vote in another term" {
  faults = faults_after("t1 r12 r13 t1 v21 v31 t5 t5 r53 r53 r54 r54 v45 v45 v35", :current_votes)
  expect faults.all(fault => fault is :wrong_term(_, _))
}

test "every voter that backed both winners is traced" {
  faults = faults_after("t1 t5 r12 r13 v21 v31 r52 r53 v25 v35", :one_vote)
  expect faults == [:double_vote(:s2), :double_vote(:s3)]
}

test "both winners' miscounts are traced" {
  faults = faults_after("t1 t5 r12 dv21 v21 v21 r54 dv45 v45 v45", :distinct_voters)
  expect faults is [:counted_twice(:s1, a, _), :counted_twice(:s5, b, _)]
    and (a.voter, b.voter) == (:s2, :s4)
}

// Each vote that's blamed, as its voter and the step at which it was counted.
fn blamed_after(script: Str, missing: Safeguard) -> Text {
  blamed = verdict(played(script, missing)).blamed()
  blamed.sorted_by(it => it.counted_at).map(it => "{it.voter.label}@{it.counted_at}").join(" ")
}

test blamed_after {
  "t1 t5 r12 r13 v21 v31 r52 r53 v25 v35", :one_vote                      => "S2@5 S3@6 S2@9 S3@10"
  "t1 t5 r12 dv21 v21 v21 r54 dv45 v45 v45", :distinct_voters             => "S2@5 S2@6 S4@9 S4@10"
  "t1 t5 r12 v21 r54 v45", :majority                                      => "S1@1 S5@2 S2@4 S4@6"
  "t1 t5 r12 r13 v21 v31 r54 r51 v45 v15", :own_vote                      => "S1@1 S1@10"
  "t1 r12 r13 t1 v21 v31 t5 t5 xr53 xr54 r53 r54 v35 v45", :current_votes => "S2@5 S3@6"
  "t1 r12 v21 t5 t5 xr54 r54 v45", :majority                              => ""
}

test "a later win's miscounts are blamed too" {
  // S2 and S3 vote for S1, S4 and S5 in terms 1, 2 and 3, and each of those counts them in term 3.
  script = "t1 r12 r13 t4 t4 R42 R43 t5 t5 t5 R52 R53 t1 t1 t4 v25 v35 v21 v31 v24 v34"
  expect blamed_after(script, :current_votes) == "S2@18 S3@19 S2@20 S3@21"
}

// Whether the voter really gave this vote at the step that the ballot names.
fn was_cast(ballot: Ballot, winner: Name, events: [Event]) -> Bool {
  event = events[ballot.cast_at - 1]
  is_for_winner = match event.what {
    :timed_out(:stood) => event.subject == winner
    :delivered(request, :voted) => request.from == winner
    else => false
  }

  is_for_winner and event.subject == ballot.voter and event.after.term == ballot.term
}

fn is_expected(fault: Fault, missing: Safeguard) -> Bool {
  match missing {
    :one_vote | :saved_vote | :own_vote | :kept_vote | :saved_term => fault is :double_vote(_)
    :majority => fault is :too_few(_)
    :distinct_voters => fault is :counted_twice(_, _, _)
    :current_votes => fault is :wrong_term(_, _)
  }
}

// Plays at random, and returns how many games ended in a failure.
fn random_failures(missing: Safeguard, games: Int) -> Int {
  var rng = random.new(1), failures = 0
  for _ in 0..games {
    var state = Cluster.new(missing), events = List<Event>()
    for _ in 0..60 { events.push(state.apply(random_move(state, edit rng))) }

    for win in state.wins {
      expect win.ballots.all(it => was_cast(it, win.winner, events))
    }

    if verdict(state) is :failure(found) {
      expect found.faults().all(fault => is_expected(fault, missing))
      failures += 1
    }
  }

  failures
}

test "random play breaks each weakened election, and the trace finds the matching fault" {
  expect random_failures(each(Safeguard.all), 1000) > 0
}
