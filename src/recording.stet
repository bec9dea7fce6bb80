// Reads the recording of one student's program. README.md describes the format.
import codec
import json

// These two keep the size of a disk within what a file can have.
pub type BlockSize = Int where 1 <= it <= 1 << 30
pub type BlockCount = Int where 1 <= it <= 1 << 32

// An index into `Recording.blocks`. Only blocks that are written get one, so a large disk that's
// mostly unused costs nothing.
pub type Slot = Size

// An index into `Recording.contents`. Equal bytes always have the same id.
pub type ContentId = Size

// The id of no bytes, which as a block is all zeros.
pub const empty: ContentId = 0

pub data Write { slot: Slot, content: ContentId }

pub type Action =
  | write(Write)
  | flush
  | may(ContentId)   // From here on, recovery may also find these contents.
  | must(ContentId)  // From here on, recovery has to find these contents.

pub data Event { line: Int, action: Action }

pub type Recording {
  pub readonly block_size: BlockSize,
  pub readonly block_count: BlockCount,
  pub readonly blocks: List<Int>,  // The block number of each slot.
  pub readonly contents: List<List<u8>>,
  pub readonly events: List<Event>,
}
  claim are_in_order(@events)

// A line names just one event, and a lower line is an earlier one.
pub spec fn are_in_order(events: [Event]) -> Bool {
  every at in 0..events.size {
    every earlier in 0..at { events[earlier].line < events[at].line }
  }
}

pub table Problem | message: LogLine {
  no_disk         | "a recording begins with `disk BLOCK_SIZE BLOCK_COUNT`"
  bad_disk        | "a disk has 1 to 2^32 blocks, of 1 to 2^30 bytes each"
  unknown_event   | "expected `write BLOCK DATA`, `flush`, `may DATA` or `must DATA`"
  bad_block       | "the disk has no such block"
  bad_data        | "the data has to be a JSON string, or pairs of hex digits"
  too_much_data   | "the data is larger than a block"
  may_before_must | "a `may` can't come before the first `must`"
  no_must         | "the recording ends without a `must`, so there's nothing to check"
}

pub data Malformed { line: Int, problem: Problem }

Malformed is Shown {
  fn text(self) -> LogLine { "line {@line} of the recording: {@problem.message}" }
}

pub fn parse(text: [u8]) -> Recording {
  var parser: Parser? = none, line = 0
  for raw_line in (text.strip_suffix("\n") else text).split('\n') {
    line += 1
    statement = raw_line.trim()
    if statement.is_empty() or statement.starts_with("#") { continue }

    {
      if edit parser is some(started) {
        started.add_event(line, statement)
      } else {
        parser = Parser.new(statement)
      }
    } catch problem {
      fail Malformed { line, problem }
    }
  }

  finished = take parser else fail Malformed { line, problem: :no_disk }
  if not finished.has_must { fail Malformed { line, problem: :no_must } }
  finished.recording()
}

// Both maps number their keys in the order that they first appear.
type Parser {
  block_size: BlockSize,
  block_count: BlockCount,
  slots: Map<Int, Slot> = Map(),
  content_ids: Map<List<u8>, ContentId>,
  events: List<Event> = [],
  has_must: Bool = false,
}
  claim are_in_order(@events)

fn Parser.new(header: [u8]) -> Parser {
  ["disk", size, count] = header.words().list() else fail Problem.no_disk
  Parser {
    block_size: BlockSize.of(size.to_int() else fail Problem.bad_disk) else fail Problem.bad_disk,
    block_count: BlockCount.of(count.to_int() else fail Problem.bad_disk)
      else fail Problem.bad_disk,
    content_ids: Map.of_pairs([(List<u8>(), empty)]),
  }
}

fn Parser.add_event(edit self, line: Int, statement: [u8]) {
  proved require every event in @events { event.line < line }
  claim every event in @events { event.line <= line }

  (keyword, rest) = cut_word(statement)
  action: Action = match keyword {
    "write" => :write(@parse_write(rest))
    "flush" if rest.is_empty() => :flush
    "may" if not @has_must => fail Problem.may_before_must
    "may" => :may(@content_id(parse_data(rest)))
    "must" => :must(@content_id(parse_data(rest)))
    else => fail Problem.unknown_event
  }

  if action is :must(_) { @has_must = true }
  @events.push(Event { line, action })
}

fn Parser.parse_write(edit self, operands: [u8]) -> Write {
  (number, rest) = cut_word(operands)
  block = number.to_int() else fail Problem.bad_block
  if not 0 <= block < @block_count { fail Problem.bad_block }

  var bytes = parse_data(rest)
  if bytes.size > @block_size { fail Problem.too_much_data }

  // Zeros fill the rest of a block, so a block has the same id however many of them were spelled.
  while bytes.last() == 0 { _ = bytes.pop() }
  next_slot = @slots.size
  Write { slot: @slots.get_or_insert(block, next_slot), content: @content_id(bytes) }
}

fn Parser.content_id(edit self, take bytes: List<u8>) -> ContentId {
  next_id = @content_ids.size
  @content_ids.get_or_insert(bytes, next_id)
}

fn Parser.recording(take self) -> Recording {
  Recording {
    block_size: @block_size,
    block_count: @block_count,
    blocks: @slots.keys(),
    contents: @content_ids.keys(),
    events: @events,
  }
}

const blanks = ascii_set(" \t")

fn cut_word(text: [u8]) -> ([u8], [u8]) {
  end = text.find_in(blanks) else text.size
  (text[..end], text[end..].trim_start())
}

fn parse_data(text: [u8]) -> List<u8> {
  if text.starts_with("\"") {
    // The decoder would turn any of these into U+FFFD, and so make different data equal.
    if json.has_lone_surrogate(text) { fail Problem.bad_data }
    quoted = text.utf8() else fail Problem.bad_data
    return (json.try_decode<Text>(quoted) else fail Problem.bad_data).into_bytes()
  }

  if text.is_empty() { fail Problem.bad_data }
  codec.from_hex(text) else fail Problem.bad_data
}
