// Plays a recording one event at a time, and says what a power failure would leave at each point.
import ./losses
import ./recording { ContentId, Event, Recording, Slot, are_in_order, empty }

// The content of each slot.
pub type DiskImage = List<ContentId>

pub type Playback {
  events: [Event],
  played: Size = 0,
  flushed: Size = 0,  // How many events had been played when the last flush completed.
  safe_disk: DiskImage,
  // What recovery may find now. It's sorted and has no repeats, so equal sets are equal lists.
  pub readonly expected: List<ContentId> = [],
}
  claim are_in_order(@events)
  claim @flushed <= @played <= @events.size
  claim @flushed == 0 or @events[@flushed - 1].action is :flush
  claim every at in @flushed..@played { @events[at].action is not :flush }
  claim every slot in 0..@safe_disk.size {
    @safe_disk[slot] == last_written(@events, @flushed, slot)
  }
  claim every content: ContentId {
    @expected.has(content) == is_expected(@events, @played, content)
  }
  claim @expected.strictly_sorted((first, second) => first < second)
  claim @expected.is_empty() == every at in 0..@played { @events[at].action is :write(_) | :flush }

pub fn Playback.new(recording: Recording) -> Playback {
  claim result.events == recording.events and result.played == 0
  claim result.safe_disk.size == recording.blocks.size

  Playback { events: recording.events, safe_disk: List.filled(recording.blocks.size, empty) }
}

// Plays the next event and returns its line, or returns none at the end of the recording.
pub fn Playback.advance(edit self) -> Int? {
  claim @events == old @events and @safe_disk.size == old @safe_disk.size
  claim if old @played < @events.size {
    @played == old @played + 1 and result == @events[old @played].line
  } else {
    result is none
  }

  event = try @events.get(@played)
  @played += 1
  match event.action {
    :write(_) => {}
    :flush => {
      for at in @flushed..@played {
        if @events[at].action is :write(write) { @safe_disk[write.slot] = write.content }
      }

      @flushed = @played
    }
    :may(content) => {
      _ = @expected.push_unique(content)
      @expected.sort()
    }
    :must(content) => @expected = [content]
  }

  event.line
}

pub spec fn Playback.has_reached(self, line: Int) -> Bool {
  @played > 0 and line <= @events[@played - 1].line
}

// Nothing is expected of a disk before the first `must`, while it's still being formatted.
pub fn Playback.is_graded(self) -> Bool {
  claim result == any at in 0..@played { @events[at].action is :must(_) | :may(_) }

  not @expected.is_empty()
}

// The lines of the writes that a power failure could lose now, oldest first.
pub fn Playback.unflushed_lines(self) -> List<Int> {
  claim result == writes_since_flush(@events, @played)
  claim losses.is_ascending(result)

  @events[@flushed..@played].filter(event => event.action is :write(_)).map(event => event.line)
}

// The disk that's left if the power fails now, and the writes on these lines are lost.
pub fn Playback.crash(self, lost: Set<Int>) -> DiskImage {
  claim result.size == @safe_disk.size
  claim every slot in 0..result.size { result[slot] == after_crash(@events, @played, lost, slot) }

  var disk = copy @safe_disk
  for at in @flushed..@played {
    event = @events[at]
    if event.action is :write(write) and not lost.has(event.line) {
      disk[write.slot] = write.content
    }
  }

  disk
}

// What a slot holds after the first `count` events, if nothing is lost.
spec fn last_written(events: [Event], count: Int, slot: Int) -> Int {
  event = events.get(count - 1) else return empty
  if event.action is :write(write) and write.slot == slot { return write.content }
  last_written(events, count - 1, slot)
}

// What a slot holds if the power fails after the first `count` events.
spec fn after_crash(events: [Event], count: Int, lost: Set<Int>, slot: Int) -> Int {
  event = events.get(count - 1) else return empty
  match event.action {
    :flush => last_written(events, count, slot)
    :write(write) if write.slot == slot and not lost.has(event.line) => write.content
    else => after_crash(events, count - 1, lost, slot)
  }
}

// Whether recovery may find `content` after the first `count` events: the latest `must` names it,
// or a `may` since then.
spec fn is_expected(events: [Event], count: Int, content: Int) -> Bool {
  event = events.get(count - 1) else return false
  match event.action {
    :must(named) => named == content
    :may(named) if named == content => true
    else => is_expected(events, count - 1, content)
  }
}

// The lines of the writes among the first `count` events that no flush has followed.
spec fn writes_since_flush(events: [Event], count: Int) -> [Int] {
  event = events.get(count - 1) else return []
  match event.action {
    :flush => []
    :write(_) => writes_since_flush(events, count - 1) + [event.line]
    else => writes_since_flush(events, count - 1)
  }
}

spec fn writes(event: Event, slot: Int, content: Int) -> Bool {
  event.action is :write(write) and write.slot == slot and write.content == content
}

// Whatever is lost, a block that was written before a completed flush holds that write or a later
// one.
pub proof fn flushed_write_survives(
  events: [Event],
  written_at: Int,
  flushed_at: Int,
  count: Int,
  lost: Set<Int>,
  slot: Slot,
) {
  require 0 <= written_at < flushed_at < count <= events.size
  require events[written_at].action is :write(write) and write.slot == slot
  require events[flushed_at].action is :flush
  claim any at in written_at..count {
    writes(events[at], slot, after_crash(events, count, lost, slot))
  }

  if flushed_at < count - 1 {
    flushed_write_survives(events, written_at, flushed_at, count - 1, lost, slot)
  }
}

// No possible disk is overlooked by losing only the writes that `unflushed_lines` gives.
pub proof fn other_losses_change_nothing(
  events: [Event],
  count: Int,
  first: Set<Int>,
  second: Set<Int>,
  slot: Slot,
) {
  require every line in writes_since_flush(events, count) { first.has(line) == second.has(line) }
  claim after_crash(events, count, first, slot) == after_crash(events, count, second, slot)
}

// However the `may` lines were ordered or repeated, the same expectations can be merged.
pub proof fn same_expectations_are_equal(first: Playback, second: Playback) {
  require every content: ContentId { first.expected.has(content) == second.expected.has(content) }
  claim first.expected == second.expected
}
