// Ways for tests to break an election at random, and slow models of what's then to be traced. The
// models share no code with the checker.
import random
import ./checker
import ./cluster { Cluster, Move, Win }
import ./lessons { Lesson }
import ./scripts { find_message, random_move }
import ./server { Name }
import ./student { Student }

// Plays at random until a term has two winners, on a screen that has room for every step.
pub fn broken_at_random(lesson: Lesson, edit rng: random.Rng) -> Student {
  loop {
    var state = Cluster.new(lesson.missing), moves = List<Move>()
    for _ in 0..60 {
      move = random_move(state, edit rng)
      _ = state.apply(move)
      moves.push(move)
    }

    if checker.verdict(state) is :failure(_) {
      var student = Student.new(lesson)
      student.session.resize((200, 100))
      for move in moves { student.app.play(move) }
      return student
    }
  }
}

// Holds one election after another, each among three servers that may crash and restart first.
// Random moves seldom get a term more than two wins, and these often do.
pub fn after_many_elections(lesson: Lesson, edit rng: random.Rng) -> Student {
  var student = Student.new(lesson)
  edit app = student.app
  for name in Name.all { app.play(:time_out(name)) }
  for _ in 0..2 + rng.below(7) {
    var names = copy Name.all[..]
    rng.shuffle(edit names)
    for name in names[..3] {
      if lesson is not :generous_voter and rng.below(8) > 0 {
        app.play(:crash(name))
        app.play(:restart(name))
      }
    }

    candidate = names[0]
    if app.history().now().server(candidate).role is :follower { app.play(:time_out(candidate)) }
    for voter in names[1..3] {
      request = find_message(app.history().now(), "R{Int(candidate) + 1}{Int(voter) + 1}")
      app.play(:deliver(request else continue))
      app.play(:deliver(app.history().now().in_flight.size - 1))
    }
  }

  student
}

// The wins of the term that was the first to have two winners.
pub fn wins_of_broken_term(wins: [Win]) -> List<Win> {
  for at, win in wins {
    if wins[..at].any(other => other.term == win.term and other.winner != win.winner) {
      return wins.filter(other => other.term == win.term)
    }
  }

  []
}

// The steps at which the votes in these wins were cast, if their voters backed different winners.
pub fn steps_of_double_votes(wins: [Win]) -> List<Int> {
  votes = wins.flat_map(win => win.ballots.map(it => (it.voter, win.winner, it.cast_at)))
  votes
    .filter(vote => votes.any(other => other.0 == vote.0 and other.1 != vote.1))
    .map(vote => vote.2)
    .sorted()
}
