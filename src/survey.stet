// Checks that one pipe's observations are in range and in order, and that its runs pair up (R9 to
// R11). A Survey takes them one at a time, so a block of any size needs only its open runs.
import ./scoring { Distance }

pub const max_run_number = 99

pub type Direction = down | up
pub type RunNumber = Int where 1 <= it <= max_run_number

// Whether an observation is a point defect, or one end of a run.
pub type Role = point | start(RunNumber) | finish(RunNumber)

// The distance is in centimetres.
pub data Observation { distance: Int, code: Text, role: Role }

// What can be wrong with one observation, and with the end of the list.
pub type Fault = range | order | already_open | not_open | mismatch | zero_run
pub data Unclosed {}

// The start of the run that has this number and is open after these observations, if there is one.
pub spec fn open_start(observations: [Observation], number: RunNumber) -> Observation? {
  last = observations.last() else return none
  if last.role == :start(number) { return last }
  if last.role == :finish(number) { return none }
  open_start(observations[..observations.size - 1], number)
}

// R9: whether a distance is in range, and in order after `earlier`.
pub spec fn may_move_to(
  direction: Direction,
  length: Int,
  earlier: [Observation],
  distance: Int,
) -> Bool {
  is_in_range = 0 <= distance <= length
  is_in_order = if earlier.last() is some(previous) {
    match direction {
      :down => distance >= previous.distance
      :up => distance <= previous.distance
    }
  } else {
    true
  }

  is_in_range and is_in_order
}

// What P1 asks of an observation that comes after `earlier`.
pub spec fn may_follow(
  direction: Direction,
  length: Int,
  earlier: [Observation],
  next: Observation,
) -> Bool {
  is_paired = match next.role {
    :point => true
    :start(number) => open_start(earlier, number) is none
    :finish(number) => open_start(earlier, number) is some(start)
      and start.code == next.code
      and start.distance != next.distance
  }

  may_move_to(direction, length, earlier, next.distance) and is_paired
}

pub spec fn is_each_allowed(
  direction: Direction,
  length: Int,
  observations: [Observation],
) -> Bool {
  every at, next in observations { may_follow(direction, length, observations[..at], next) }
}

pub spec fn is_nothing_open(observations: [Observation]) -> Bool {
  every number: RunNumber { open_start(observations, number) is none }
}

pub spec fn unfinished_count(observations: [Observation], number: RunNumber) -> Int {
  observations.count(observation => observation.role == :start(number))
    - observations.count(observation => observation.role == :finish(number))
}

// P1, for a whole list. The command makes the same calls as it reads a block, and `Block.close` has
// the same claim.
pub fn check_pairs(direction: Direction, length: Distance, observations: [Observation]) {
  claim succeeds
    == (is_each_allowed(direction, length, observations) and is_nothing_open(observations))

  // No run goes unscored or is scored twice: each number is finished as often as it's started.
  claim if succeeds {
    every number: RunNumber { unfinished_count(observations, number) == 0 }
  }

  claim never panics

  var survey = Survey.new(direction, length)
  for at, observation in observations {
    invariant survey.accepted == observations[..at]

    _ = survey.observe(observation)
  }

  survey.check_closed()
}

pub type Survey {
  pub readonly direction: Direction,
  pub readonly length: Distance,
  pub readonly accepted: ProofOnly<List<Observation>>,
  previous: Int?,
  open_runs: Map<RunNumber, Observation>,
}
  claim is_each_allowed(@direction, @length, @accepted)
  claim @previous == @accepted.last()?.distance
  claim every number: RunNumber { @open_runs.get(number) == open_start(@accepted, number) }
  claim every number: RunNumber {
    unfinished_count(@accepted, number) == if @open_runs.has(number) { 1 } else { 0 }
  }
  claim every _, start in @open_runs { 0 <= start.distance <= @length }

pub fn Survey.new(direction: Direction, length: Distance) -> Survey {
  claim result.direction == direction and result.length == length and result.accepted == []

  Survey { direction, length, accepted: proof_only([]), previous: none, open_runs: Map() }
}

// R9 checks a distance before it looks at the code, so a caller can ask for this part alone.
pub fn Survey.check_distance(self, distance: Int) {
  if not (0 <= distance <= @length) { fail Fault.range }
  previous = @previous else return
  is_backward = match @direction {
    :down => distance < previous
    :up => distance > previous
  }

  if is_backward { fail Fault.order }
}

// If the observation finishes a run, this returns the distance at which that started.
pub fn Survey.observe(edit self, observation: Observation) -> Distance? {
  claim succeeds == may_follow(@direction, @length, old @accepted, observation)
  claim @accepted == if succeeds { old @accepted + [observation] } else { old @accepted }
  claim @direction == old @direction and @length == old @length
  claim if succeeds {
    match observation.role {
      :finish(number) => result == open_start(old @accepted, number)?.distance
      :point | :start(_) => result is none
    }
  }

  @check_distance(observation.distance)
  var started_at: Distance? = none
  match observation.role {
    :point => {}
    :start(number) => {
      if @open_runs.has(number) { fail Fault.already_open }
      @open_runs[number] = observation
    }
    :finish(number) => {
      start = @open_runs.get(number) else fail Fault.not_open
      if start.code != observation.code { fail Fault.mismatch }
      if start.distance == observation.distance { fail Fault.zero_run }
      started_at = start.distance
      @open_runs.swap_remove(number)
    }
  }

  @previous = observation.distance
  @accepted = proof_only(@accepted + [observation])
  started_at
}

pub fn Survey.check_closed(self) {
  claim succeeds == is_nothing_open(@accepted)

  if not @open_runs.is_empty() { fail Unclosed {} }
}

pub fn Survey.is_open(self, number: RunNumber) -> Bool { @open_runs.has(number) }

// What would finish the run that has this number at a distance, if that run is open.
pub fn Survey.finish_for(self, number: RunNumber, distance: Distance) -> Observation? {
  start = try @open_runs.get(number)
  Observation { distance, code: start.code, role: :finish(number) }
}
