// Puts servers, messages, events and refusals into words.
import ./cluster { Event, Refusal }
import ./server { Message, Name, Reaction, Server }

// A few words on what the student did, for a list of steps.
pub fn summary(event: Event) -> Text {
  name = event.subject.label
  match event.what {
    :delivered(message, :won) => "{route(message)}: {name} wins"
    :delivered(message, :already_voted | :refused_old_term) => "{route(message)}: refused"
    :delivered(message, :ignored_old_vote | :ignored_repeat | :ignored_late_vote) =>
      "{route(message)}: ignored"
    :delivered(message, _) => route(message)
    :dropped(message) => "drop {route(message)}"
    :duplicated(message) => "duplicate {route(message)}"
    :timed_out(:stood) => "{name} runs for term {event.after.term}"
    :timed_out(_) => "{name} sends heartbeats"
    :crashed => "{name} crashes"
    :restarted => "{name} restarts"
    :gave_up => "{name} gives up"
  }
}

pub fn route(message: Message) -> Text {
  "{message.kind.name} {message.from.label}→{message.to.label} t{message.term}"
}

// A server's row in a comparison, which shows whatever makes two servers differ. The counted votes
// come last, after `gap`.
pub fn standing(name: Name, one: Server, gap: Str = " ") -> Text {
  vote = if one.voted_for is some(chosen) { "for {chosen.label}" } else { "no vote" }
  counted = one.tally.sorted_by(ballot => (Int(ballot.voter), ballot.term)).map(ballot => {
    "{ballot.voter.label}{if ballot.term == one.term { "" } else { "(t{ballot.term})" }}"
  })

  tally = if counted.is_empty() { "" } else { ",{gap}has {counted.join(" ")}" }
  "{name.label} {one.role.name} t{one.term}, {vote}{tally}"
}

// What happened, and why, in a sentence or two.
pub fn narration(event: Event) -> Text {
  name = event.subject.label
  match event.what {
    :delivered(message, reaction) => "{name} gets {described(message)}.{change_of_term(event)} {response(event, message, reaction)}"
    :dropped(message) => "You drop {described(message)}, on its way to {name}."
    :duplicated(message) => "You duplicate {described(message)}, on its way to {name}."
    :timed_out(:stood) => "{name} times out, runs for term {event.after.term} and asks for votes."
    :timed_out(_) => "{name}'s timer fires. As a leader, it sends heartbeats."
    :crashed => "{name} crashes.{losses(event)}"
    :restarted => "{name} restarts as a follower in term {event.after.term}."
    :gave_up => "{name} gives up term {event.after.term}. {fate_of_vote(event)}"
  }
}

fn described(message: Message) -> Text {
  "{message.from.label}'s {message.kind.name} for term {message.term}"
}

fn change_of_term(event: Event) -> Text {
  if event.after.term == event.before.term { return "" }
  if event.before.role is :follower {
    " It enters that term."
  } else {
    " It steps down into that term."
  }
}

fn response(event: Event, message: Message, reaction: Reaction) -> Text {
  sender = message.from.label
  (before, after) = (event.before, event.after)
  had_voted = before.term == after.term and before.voted_for is not none
  match reaction {
    :voted if had_voted and before.voted_for is some(other) and other != message.from =>
      "It votes for {sender}, although it has voted for {other.label}!"
    :voted => "It votes for {sender}."
    :already_voted => "It refuses, since it has already voted in this term."
    :refused_old_term => "It refuses, since it's already in term {after.term}."
    :counted => "That makes {after.tally.size} votes."
    :won => "That makes {after.tally.size} votes, so it wins term {after.term}."
    :ignored_old_vote => "It ignores it, since it's now running for term {after.term}."
    :ignored_repeat => "It ignores it, since it has already counted {sender}."
    :ignored_late_vote => "It ignores it, since it's no longer a candidate."
    :heard_refusal => "It doesn't reply."
    :followed if had_voted and after.voted_for is none =>
      "It follows {sender}, and forgets its vote!"
    :followed => "It follows {sender}."
    :met_rival => "It leads that term too!"
    :stood | :sent_heartbeats => panic("only a timeout has this reaction")
  }
}

fn losses(event: Event) -> Text {
  if event.after.term != event.before.term {
    return " It forgets that it was in term {event.before.term}!"
  }

  if event.before.voted_for is some(chosen) and event.after.voted_for is none {
    return " It forgets that it voted for {chosen.label}!"
  }

  " It loses nothing that it has promised."
}

fn fate_of_vote(event: Event) -> Text {
  chosen = event.before.voted_for else return "It has no vote on record to take back."
  if chosen != event.subject { return "Its vote for {chosen.label} stays." }

  if event.after.voted_for is none {
    "It takes back its vote for itself, and is free to back a rival."
  } else {
    "It keeps its vote for itself, since that vote has already helped it win."
  }
}

pub fn refusal(reason: Refusal) -> Text {
  match reason {
    :no_such_message => "Nothing is in flight. Pick a server with 1-5, and time it out with t."
    :is_down(name) => "{name.label} is down. To restart it, press {Int(name) + 1} and then c."
    :is_up(name) => "{name.label} is already running."
    :is_follower(name) => "{name.label} is a follower, so it has nothing to give up."
  }
}

pub fn names(servers: [Name]) -> Text { servers.map(name => name.label).join(" ") }

// As in "S1, S4 and S5".
pub fn listed(servers: [Name]) -> Text {
  var text = ""
  for at, name in servers {
    if at > 0 {
      text.add(if at + 1 == servers.size { " and " } else { ", " })
    }

    text.add(name.label)
  }

  text
}
