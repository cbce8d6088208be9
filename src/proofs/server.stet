// Each lesson removes just one safeguard: its servers act as those with every safeguard do, except
// in the one situation that this safeguard is for, and there they always act differently.
part of server

pub fn times_out_alike(server: Server, name: Name, step: Int, missing: Safeguard) -> Bool {
  claim result == not (missing is :own_vote and server.role is not :leader)

  var weak = copy server, sound = copy server
  weak.time_out(name, step, missing) == sound.time_out(name, step, none) and weak == sound
}

pub fn crashes_alike(server: Server, missing: Safeguard) -> Bool {
  claim result == match missing {
    :saved_vote => server.voted_for is none
    :saved_term => server.term == 0
    else => true
  }

  var weak = copy server, sound = copy server
  weak.crash(missing)
  sound.crash(none)
  weak == sound
}

pub fn receives_alike(server: Server, message: Message, step: Int, missing: Safeguard) -> Bool {
  claim result == not calls_for(missing, server, message)

  var weak = copy server, sound = copy server
  weak.receive(message, step, missing) == sound.receive(message, step, none) and weak == sound
}

// The message is one that this safeguard is there to deal with.
spec fn calls_for(safeguard: Safeguard, server: Server, message: Message) -> Bool {
  is_current = message.term == server.term
  is_vote = message.kind is :vote and server.role is :candidate
  is_new_voter = every ballot in server.tally { ballot.voter != message.from }
  match safeguard {
    :one_vote => message.kind is :request
      and is_current
      and server.voted_for is some(chosen)
      and chosen != message.from
    :majority => is_vote and is_current and is_new_voter and server.tally.size == 1
    :distinct_voters => is_vote and is_current and not is_new_voter
    :current_votes => is_vote and message.term < server.term
    :kept_vote => message.kind is :heartbeat
      and is_current
      and server.role is not :leader
      and server.voted_for is not none
    :own_vote | :saved_vote | :saved_term => false
  }
}
