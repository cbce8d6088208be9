import ./history
import ./scripts { recorded }
import ./server { Safeguard }

fn last_event(script: Str, missing: Safeguard? = none) -> Event {
  events = history.reconstruct(missing, recorded(script, missing).moves()).events
  events[events.size - 1]
}

fn told(script: Str, missing: Safeguard? = none) -> Text { narration(last_event(script, missing)) }

test "a delivery says what the server did, and why" {
  expect told("t1 r12") == "S2 gets S1's request for term 1. It enters that term. It votes for S1."
  expect told("t1 t2 r12").ends_with("It refuses, since it has already voted in this term.")
  expect told("t1 r12 r13 v21 v31").ends_with("That makes 3 votes, so it wins term 1.")
  expect told("t1 r12 t1 v21").ends_with("It ignores it, since it's now running for term 2.")
  expect told("t1 t2 t2 xr21 r21").contains("It steps down into that term.")
}

test "a missing safeguard is pointed out when it first matters" {
  expect told("t1 r12 c2") == "S2 crashes. It loses nothing that it has promised."
  expect told("t1 r12 c2", :saved_vote) == "S2 crashes. It forgets that it voted for S1!"
  expect told("t1 r12 c2", :saved_term) == "S2 crashes. It forgets that it was in term 1!"
  expect told("t1 t5 r12 r52", :one_vote).ends_with("although it has voted for S1!")
  expect told("t1 r12 r13 v21 v31 h12", :kept_vote).ends_with("and forgets its vote!")
}

test "giving up says what became of the server's vote" {
  (script, missing, fate) = each(
    ("t1", none, "It takes back its vote for itself, and is free to back a rival."),
    (
      "t1 r12 r13 v21 v31",
      none,
      "It keeps its vote for itself, since that vote has already helped it win.",
    ),
    ("t1 t5 r51", some(Safeguard.one_vote), "Its vote for S5 stays."),
    ("t1", some(Safeguard.own_vote), "It has no vote on record to take back."),
  )
  expect told("{script} g1", missing) == "S1 gives up term 1. {fate}"
}

test "a summary names the message and any surprise" {
  expect summary(last_event("t1 r12")) == "request S1→S2 t1"
  expect summary(last_event("t1 xr12")) == "drop request S1→S2 t1"
  expect summary(last_event("t1 t2 r12")) == "request S1→S2 t1: refused"
  expect summary(last_event("t1 r12 r13 v21 v31")) == "vote S3→S1 t1: S1 wins"
}
