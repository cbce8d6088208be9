// Puts a scare into words: briefly for the board's panel, and in full for the checker's page.
import ./checker { Scare }
import ./cluster { Cluster, Win }
import ./server { Name }
import ./wording

// Why a leader is stale: another server won the latest term, or it did so itself and then lost its
// term in a crash.
type Cause = replaced(leaders: List<Name>) | forgot_its_win

fn causes_of(found: Scare) -> List<Cause> {
  var causes = List<Cause>()
  replaced = found.stale.filter(name => name != found.latest.winner)
  if not replaced.is_empty() { causes.push(:replaced(replaced)) }
  if found.stale.has(found.latest.winner) { causes.push(:forgot_its_win) }
  causes
}

pub fn summary(state: Cluster, found: Scare) -> Text {
  // The panel has no room for several leaders' terms.
  what = if found.stale.size == 1 {
    what_happened(causes_of(found)[0], state, found.latest)
  } else {
    leaders = found.stale.map(name => name.label).join(", ")
    "{leaders} still lead earlier terms, but {has_won(found.latest)}."
  }

  "{what} Different terms are allowed."
}

pub fn paragraphs(state: Cluster, found: Scare) -> List<Text> {
  var all = List<Text>()
  for cause in causes_of(found) {
    all.push(what_happened(cause, state, found.latest))
    all.push(why_allowed(cause, state, found.latest))
  }

  all.push("To end the scare, deliver it any message from the later term. It will step down.")
  all
}

fn what_happened(cause: Cause, state: Cluster, latest: Win) -> Text {
  match cause {
    :replaced(leaders) => {
      terms = leaders.map(name => "{name.label} still leads term {state.server(name).term}")
      "{terms.join(", ")}, but {has_won(latest)}."
    }
    :forgot_its_win => "{latest.winner.label} has forgotten winning term {latest.term}, and now leads term {state.server(latest.winner).term}."
  }
}

fn has_won(win: Win) -> Text { "{win.winner.label} has won term {win.term}" }

fn why_allowed(cause: Cause, state: Cluster, latest: Win) -> Text {
  match cause {
    :replaced(_) => "The rule is one winner for each term, and not one leader at a time. A leader that's cut off can't know that it has been replaced. {possible_harm(state, latest)}"
    :forgot_its_win => "A crash reset its term, so it ran again in an earlier one. That's allowed, since each term still has just one winner."
  }
}

fn possible_harm(state: Cluster, latest: Win) -> Text {
  behind = Name.all.filter(name => {
    state.server(name).term < latest.term and latest.ballots.any(ballot => ballot.voter == name)
  })

  if behind.is_empty() {
    "It does no harm, because the servers that elected its successor refuse anything from an earlier term."
  } else {
    "The servers that elected its successor should all refuse it, but a missing safeguard has left {wording.names(behind)} in an earlier term. That's still not two winners of one term."
  }
}
