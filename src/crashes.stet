// Lists the crashes of a recording in order, and recognizes those that repeat an earlier one.
import bytes { Bytes }
import sha256
import ./line_list
import ./losses
import ./playback { DiskImage, Playback }
import ./recording { ContentId, Recording }

// The power fails just after `line`, and the writes on the `lost` lines never reach the disk.
pub data Crash { line: Int, lost: List<Int> }

// The order of the recording. Of the crashes at one line, the simplest comes first.
pub fn Crash.comes_before(self, other: Crash) -> Bool {
  claim if @line != other.line { result == (@line < other.line) }
  claim if @line == other.line { result == losses.is_simpler(@lost, other.lost) }

  (@line, @lost.size, @lost[..]) < (other.line, other.lost.size, other.lost[..])
}

// No two crashes tie, so the order in which their checks finish never has to decide between them.
pub proof fn order_has_no_ties(first: Crash, second: Crash) {
  claim first == second or first.comes_before(second) or second.comes_before(first)
}

// All that a check depends on, so crashes with equal states need only one check.
pub data State { disk: DiskImage, expected: List<ContentId> }

State is Bytes

pub fn State.new(playback: Playback, lost: [Int]) -> State {
  claim result.disk == playback.crash(Set.of(lost)) and result.expected == playback.expected

  State { disk: playback.crash(Set.of(lost)), expected: playback.expected }
}

pub data Coverage {
  crashes: Int = 0,
  points: Int = 0,
  limited_points: Int = 0,  // The crash points that had more possible states than the limit.
}

// Visits the crashes in the order of reporting, so the first with some state is the earliest.
pub fn for_each<E>(
  recording: Recording,
  limit: losses.Limit,
  visit: fn(take Crash, take State) fails E,
) -> Coverage {
  claim before call_visit(crash, _, _) {
    every call_visit(earlier, _, _) returned _ { earlier.comes_before(crash) }
  }

  var playback = Playback.new(recording), coverage = Coverage {}
  while playback.advance() is some(line) {
    invariant every call_visit(earlier, _, _) returned _ { playback.has_reached(earlier.line) }

    if not playback.is_graded() { continue }

    unflushed = playback.unflushed_lines()
    coverage.points += 1
    if not losses.is_exhaustive(unflushed.size, limit) { coverage.limited_points += 1 }
    chosen = losses.choose(unflushed, limit)
    spec all_chosen = chosen
    for at, loss in take chosen {
      invariant every call_visit(earlier, _, _) returned _ {
        earlier.line < line
          or (earlier.line == line and every later in at..all_chosen.size {
            losses.is_simpler(earlier.lost, losses.lost_lines(all_chosen[later], unflushed))
          })
      }

      coverage.crashes += 1
      lost = loss.among(unflushed)
      state = State.new(playback, lost)
      call_visit(Crash { line, lost }, state, visit)
    }
  }

  coverage
}

// A claim can't name the calls of a parameter, so they go through here.
fn call_visit<E>(take crash: Crash, take state: State, visit: fn(take Crash, take State) fails E) {
  visit(crash, state)
}

pub table NoSuchCrash | message: LogLine {
  bad_line            | "--line has to be the line of an event, from the first `must` on"
  bad_losses          | "--lose has to list lines of writes that are unflushed at --line, as in 4,7-9"
}

NoSuchCrash is Shown {
  fn text(self) -> LogLine { @message }
}

// Finds one crash by the numbers in a report, whether or not it's within the limit on states.
pub fn find(recording: Recording, line: Int, lost_lines: Str?) -> (Crash, State) {
  var playback = Playback.new(recording)
  while (playback.advance() else fail NoSuchCrash.bad_line) != line {}
  if not playback.is_graded() { fail NoSuchCrash.bad_line }

  var lost = List<Int>()
  if lost_lines is some(text) {
    lost =
      line_list.parse(text, Set.of(playback.unflushed_lines())) else fail NoSuchCrash.bad_losses
  }

  (Crash { line, lost }, State.new(playback, lost))
}

// Remembers states by their digests, since all the disks of a long recording wouldn't fit in
// memory.
pub type Seen { digests: Set<[u8; 32]> = Set() }

pub fn Seen.new() -> Seen {
  claim result.digests.is_empty()

  Seen {}
}

// Returns true if the state is new.
pub fn Seen.add(edit self, state: State) -> Bool {
  claim result == not (old @digests).has(digest(state))
  claim every other: [u8; 32] {
    @digests.has(other) == ((old @digests).has(other) or other == digest(state))
  }

  @digests.add(sha256.sha256(bytes.encode(state)))
}

spec fn digest(state: State) -> [u8; 32] { sha256.sha256(bytes.encode(state)) }

// Different states have different bytes, so only a collision in SHA-256 could merge them.
claim every state: State { bytes.try_decode<State>(bytes.encode(state)) == state }
