// The branching history of one lesson, and the student's place in it.
//
// Only moves are stored. The cluster at any moment is reconstructed from the moves before it,
// so a rewind has no state that it could forget to restore.
import ./cluster { Cluster, Event, Move }
import ./server { Name, Safeguard }

part proofs/history

pub type History {
  pub readonly missing: Safeguard?,
  // Each branch has all of its moves from the start, including those that it shares with others.
  pub readonly branches: List<List<Move>>,
  pub readonly branch: Size = 0,
  pub readonly step: Size = 0,
}
  claim @branch < @branches.size and @step <= @branches[@branch].size
  claim every moves in @branches { is_playable(@missing, moves) }

  // Nothing shortens, alters or renumbers a branch.
  claim every method {
    are_kept(old @branches, @branches) and @missing == old @missing
  }

// The cluster that these moves leave, or none if one of them is refused.
pub spec fn outcome(missing: Safeguard?, moves: [Move]) -> Cluster? {
  last = moves.last() else return Cluster.new(missing)
  (try outcome(missing, moves[..moves.size - 1])).after(last)
}

// A proof can't swap one InFlight for another that's only `==` to it.
pub spec fn is_outcome(state: Cluster, missing: Safeguard?, moves: [Move]) -> Bool {
  outcome(missing, moves) is some(reached) and identical(reached, state)
}

pub spec fn is_playable(missing: Safeguard?, moves: [Move]) -> Bool {
  outcome(missing, moves) is not none
}

// Where a move went: onto the end of the branch, along one that had it already, or into a new one.
pub type Landing = extended | retraced | branched

// Some moves' events, and the cluster that they leave.
pub data Reconstruction { state: Cluster, events: List<Event> }

pub fn History.new(missing: Safeguard?) -> History {
  claim result.missing == missing and result.branches.size == 1 and result.branches[0].is_empty()

  History { missing, branches: [[]] }
}

// Rebuilds a history that comes from outside. Returns none unless every move is allowed and the
// place exists.
pub fn History.restore(
  missing: Safeguard?,
  take branches: List<List<Move>>,
  branch: Size,
  step: Size,
) -> History? {
  claim (result is not none)
    == (branch < branches.size
      and step <= branches[branch].size
      and every moves in branches { is_playable(missing, moves) })

  claim if result is some(restored) {
    restored.missing == missing
      and restored.branches == branches
      and restored.branch == branch
      and restored.step == step
  }

  if branch >= branches.size or step > branches[branch].size { return none }
  for moves in branches {
    if not can_play(missing, moves) { return none }
  }

  History { missing, branches, branch, step }
}

fn can_play(missing: Safeguard?, moves: [Move]) -> Bool {
  claim result == is_playable(missing, moves)

  var state = Cluster.new(missing)
  for at, move in moves {
    invariant is_outcome(state, missing, moves[..at])

    proof if is_playable(missing, moves) { start_is_playable(missing, moves, at + 1) }
    _ = state.apply(move) catch _ { return false }
  }

  true
}

// The whole of the current branch, including any moves that have been rewound.
pub fn History.moves(self) -> [Move] { @branches[@branch] }

pub fn History.past(self) -> [Move] {
  claim result == @branches[@branch][..@step] and is_playable(@missing, result)

  proof start_is_playable(@missing, @moves(), @step)
  @branches[@branch][..@step]
}

pub fn History.now(self) -> Cluster {
  claim is_outcome(result, @missing, @past())

  reconstruct(@missing, @past()).state
}

// The cluster at any step of the current branch, even one that has been rewound.
pub fn History.state_after(self, step: Size) -> Cluster {
  require step <= @moves().size

  claim is_outcome(result, @missing, @moves()[..step])

  proof start_is_playable(@missing, @moves(), step)
  reconstruct(@missing, @moves()[..step]).state
}

pub fn reconstruct(missing: Safeguard?, moves: [Move]) -> Reconstruction {
  proved require is_playable(missing, moves)

  claim never panics
  claim is_outcome(result.state, missing, moves) and result.events.size == moves.size
  claim cluster.are_votes_real(result.state, result.events)

  var state = Cluster.new(missing), events = List<Event>()
  for at, move in moves {
    invariant is_outcome(state, missing, moves[..at]) and events.size == at and state.step == at
    invariant cluster.are_votes_real(state, events)

    proof start_is_playable(missing, moves, at + 1)
    events.push(redo(edit state, move))
  }

  Reconstruction { state, events }
}

// Makes the next move of a branch that's being reconstructed.
pub fn redo(edit state: Cluster, move: Move) -> Event {
  proved require cluster.is_allowed(state, move) and state.step < Int.max_value()

  claim never panics
  claim (old state).after(move) is some(next) and identical(next, state)

  state.apply(move) catch _ { panic("a history only records moves that are allowed") }
}

pub fn History.go_to(edit self, branch: Size, step: Size) {
  require branch < @branches.size and step <= @branches[branch].size

  claim @branch == branch and @step == step
  claim @branches == old @branches and @missing == old @missing

  @branch = branch
  @step = step
}

pub fn History.play(edit self, move: Move) -> Landing {
  claim succeeds == cluster.is_allowed((old self).now(), move)
  claim if succeeds {
    @step == old @step + 1 and goes_through(@missing, @moves(), (old self).past() + [move])
  } else {
    self == old self
  }

  claim @missing == old @missing

  // Every branch stays exactly as it was, unless the student is at its very end and adds to it.
  claim @branches.size >= (old @branches).size
  claim every index, moves in old @branches {
    @branches[index] == moves
      or (index == old @branch
        and old @step == moves.size
        and @branches[index] == moves + [(old self).now().on_first_copy(move)])
  }

  // The landing tells whether there's anything new to save.
  claim if succeeds { (result is :retraced) == (@branches == old @branches) }
  claim if succeeds {
    (result is :branched) == (@branches.size > (old @branches).size)
  }

  // A move from the past follows a branch that already has it, and stays on mine if that one does.
  claim if succeeds and old @step < (old self).moves().size {
    (result is :retraced)
      == any moves in old @branches { goes_through(@missing, moves, (old self).past() + [move]) }
  }

  claim if succeeds and goes_through(@missing, (old self).moves(), (old self).past() + [move]) {
    @branch == old @branch
  }

  var trial = @now()
  is_next = @moves().get(@step) is some(next) and trial.is_same_move(move, next)

  // The record doesn't show which copy was taken, so two programs that share a file agree on it.
  recorded = trial.on_first_copy(move)
  _ = trial.apply(recorded)

  path = @past() + [recorded]

  // `goes_through` looks at the cluster before each of the path's moves, so each has to exist.
  prove every at in 0..=@step { is_playable(@missing, @past()[..at]) } by {
    start_is_playable(@missing, @past(), at)  // The proof is slow without this.
  }

  if @step == @moves().size { return @add(recorded) }

  // The other branches only matter if I leave mine.
  alike: List<Size> = if is_next { [@branch] } else { branches_through(@missing, @branches, path) }
  if alike.is_empty() { return @add(recorded) }

  @follow(recorded, alike)
  :retraced
}

// Does what going to the start and playing each of these moves would, without reconstructing the
// past for each one. Returns whether that added anything.
pub fn History.play_from_start(edit self, moves: [Move]) -> Bool {
  proved require is_playable(@missing, moves)

  claim @step == moves.size and outcome(@missing, @past()) == outcome(@missing, moves)
  claim result == (@branches != old @branches)
  claim are_kept(old @branches, @branches) and @missing == old @missing

  @follow_from_start(moves)
  known = @step
  var state = @now()
  for at in known..moves.size {
    invariant @step == at and is_outcome(state, @missing, @past()) and state.step == at
    invariant goes_through(@missing, @moves(), moves[..at])

    proof start_is_playable(@missing, moves, at + 1)
    proof same_moves_same_cluster(@missing, @past(), moves[..at])
    recorded = state.on_first_copy(moves[at])
    _ = redo(edit state, recorded)
    _ = @add(recorded)
  }

  // The branch may have taken other copies than `moves` does, but it ends in the same cluster.
  proof same_moves_same_cluster(@missing, @past(), moves)
  known < moves.size
}

// Goes along these moves until the next would have to be added.
fn History.follow_from_start(edit self, moves: [Move]) {
  proved require is_playable(@missing, moves)

  claim @step <= moves.size and goes_through(@missing, @moves(), moves[..@step])
  claim @branches == old @branches and @missing == old @missing

  var state = Cluster.new(@missing), alike = every_index(@branches)
  @step = 0
  for at, move in moves {
    invariant is_outcome(state, @missing, moves[..at]) and state.step == at and @step == at
    invariant goes_through(@missing, @moves(), moves[..at])
    invariant every index in alike {
      index < @branches.size and goes_through(@missing, @branches[index], moves[..at])
    }

    proof start_is_playable(@missing, moves, at + 1)
    keep_those_with(edit alike, @branches, state, move)
    if @step == @moves().size or alike.is_empty() { return }

    @follow(state.on_first_copy(move), alike)
    _ = redo(edit state, move)
  }
}

// Takes a step along one of the branches that have this move next, which is mine if that does.
fn History.follow(edit self, move: Move, alike: [Size]) {
  proved require every index in alike { index < @branches.size and @step < @branches[index].size }
  proved require not alike.is_empty()

  claim alike.has(@branch) and @step == old @step + 1
  claim if alike.has(old @branch) { @branch == old @branch }
  claim @branches == old @branches and @missing == old @missing

  if not alike.has(@branch) {
    // An older file may have look-alike branches. Of those, this picks the closest to mine.
    path = @past() + [move]
    closest = alike.min_by(index => -shared_steps(@branches[index], path))
    @branch = closest else panic("there's a branch to follow")
  }

  @step += 1
}

// Takes a step by a new move, which lengthens the branch if I'm at its end, or else starts one.
fn History.add(edit self, move: Move) -> Landing {
  proved require is_playable(@missing, @past() + [move])

  var landing = Landing.extended
  if @step == @moves().size {
    @branches[@branch].push(move)
  } else {
    @branches.push(@past() + [move])
    @branch = @branches.size - 1
    landing = :branched
  }

  @step += 1
  landing
}

// `moves` begins with the same moves as `path`, though it may take other copies of the messages.
pub spec fn goes_through(missing: Safeguard?, moves: [Move], path: [Move]) -> Bool {
  path.size <= moves.size and every at, move in path {
    outcome(missing, path[..at]) is some(state) and state.is_same_move(move, moves[at])
  }
}

fn branches_through(missing: Safeguard?, branches: [List<Move>], path: [Move]) -> List<Size> {
  proved require is_playable(missing, path)

  claim every index in result {
    index < branches.size and goes_through(missing, branches[index], path)
  }

  claim every index, moves in branches {
    result.has(index) or not goes_through(missing, moves, path)
  }

  var state = Cluster.new(missing), alike = every_index(branches)
  for at, move in path {
    invariant is_outcome(state, missing, path[..at]) and state.step == at
    invariant every index in alike {
      index < branches.size and goes_through(missing, branches[index], path[..at])
    }

    invariant every index, moves in branches {
      alike.has(index) or not goes_through(missing, moves, path)
    }

    proof start_is_playable(missing, path, at + 1)
    keep_those_with(edit alike, branches, state, move)
    _ = redo(edit state, move)
  }

  alike
}

fn every_index(branches: [List<Move>]) -> List<Size> {
  List.filled_by(branches.size, index => Size(index))
}

// Of some branches that lead to `state`, keeps those that go on by this move.
fn keep_those_with(edit alike: List<Size>, branches: [List<Move>], state: Cluster, move: Move) {
  at = state.step
  alike.retain(index => at < branches[index].size and state.is_same_move(move, branches[index][at]))
}

// Adds whatever `other` has that this doesn't, and stays at the same moment.
pub fn History.merge(edit self, other: History) {
  require other.missing == @missing

  claim is_merged(self, old self, other)
  claim @past() == (old self).past() and @missing == old @missing

  for moves in other.branches { add_branch(edit @branches, moves) }
}

// `all` has the branches of both and no others. Each of mine keeps its number, and I keep my place.
// If theirs had nothing new, it's exactly mine.
pub spec fn is_merged(all: History, mine: History, theirs: History) -> Bool {
  are_kept(mine.branches, all.branches)
    and (every moves in theirs.branches { covers(all.branches, moves) })
    and (every moves in all.branches { mine.branches.has(moves) or theirs.branches.has(moves) })
    and (all.branch == mine.branch and all.step == mine.step)
    and if every moves in theirs.branches { covers(mine.branches, moves) } {
      all.branches == mine.branches
    }
}

// Some branch goes through all of these moves.
pub spec fn covers(branches: [List<Move>], moves: [Move]) -> Bool {
  any branch in branches { begins_with(branch, moves) }
}

pub spec fn are_kept(before: [List<Move>], after: [List<Move>]) -> Bool {
  before.size <= after.size and every index, moves in before { begins_with(after[index], moves) }
}

fn add_branch(edit branches: List<List<Move>>, moves: [Move]) {
  claim are_kept(old branches, branches) and covers(branches, moves)
  claim every known in branches { known == moves or (old branches).has(known) }
  claim if covers(old branches, moves) { branches == old branches }

  if branches.any(known => begins_with(known, moves)) { return }
  match branches.find_where(known => begins_with(moves, known)) {
    some(shorter) => branches[shorter] = copy moves
    none => branches.push(copy moves)
  }
}

// The steps of the current branch after which some other branch goes a different way.
pub fn History.forks(self) -> List<Size> {
  var forks = List<Size>()
  for index, other in @branches {
    if index != @branch { forks.push(shared_steps(@moves(), other)) }
  }

  forks
}

// Returns the earlier branch that this one left, and the last step that they share.
pub fn History.origin(self, branch: Size) -> (Size, Size)? {
  shared = @branches[..branch].map(earlier => shared_steps(earlier, @branches[branch]))
  step = try shared.max()
  (try shared.find(step), step)
}

// How many moves two branches have in common before they part.
pub fn shared_steps(a: [Move], b: [Move]) -> Size {
  claim result <= a.size and result <= b.size and a[..result] == b[..result]
  claim result == a.size or result == b.size or a[result] != b[result]

  var count: Size = 0
  while count < a.size and count < b.size and a[count] == b[count] { count += 1 }
  count
}

fn begins_with(moves: [Move], start: [Move]) -> Bool {
  start.size <= moves.size and moves[..start.size] == start
}
