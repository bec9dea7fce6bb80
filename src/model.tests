// A slow model of SPEC.md for the other tests. It shares no code with the grader. Its disk has
// three blocks of one letter each, so that states often repeat.
pub type Block = Int where 0 <= it <= 2
pub type Letter = zero | a | b
pub type Listing = x | y | z
pub type Step = write(Block, Letter) | flush | may(Listing) | must(Listing)
pub type Steps = List<Step> where it.size <= 8

// High enough to try every crash of any `Steps`.
pub const no_limit = 256

// In `disk`, a block of zeros is a dot.
pub data ModelCrash { line: Int, lost: List<Int>, disk: Text, expected: List<Text> }

const first_step_line = 3

pub fn recording_text(steps: [Step]) -> Text {
  lines = steps.map(step => match step {
    :write(block, :zero) => "write {block} 00\n"
    :write(block, letter) => "write {block} \"{letter.name}\"\n"
    :flush => "flush\n"
    :may(listing) => "may \"{listing.name}\"\n"
    :must(listing) => "must \"{listing.name}\"\n"
  })

  "disk 1 3\nmust \"x\"\n{lines.join("")}"
}

// Every possible crash, earliest first.
pub fn all_crashes(steps: [Step]) -> List<ModelCrash> {
  var found = List<ModelCrash>()
  for count in 0..=steps.size {
    done = steps[..count]
    for mask in 0..(1 << count) {
      lost = List.filled_by(count, at => at).filter(at => ((mask >> at) & 1) == 1)
      if lost.all(at => done[at] is :write(_, _) and not done[at..].has(:flush)) {
        found.push(crash_after(done, lost))
      }
    }
  }

  found.sorted_by(crash => (crash.line, crash.lost.size, crash.lost[..]))
}

// The earliest crash with each disk and expected contents.
pub fn distinct_crashes(steps: [Step]) -> List<ModelCrash> {
  var kept = List<ModelCrash>()
  for crash in all_crashes(steps) {
    if not kept.any(other => other.disk == crash.disk and other.expected == crash.expected) {
      kept.push(crash)
    }
  }

  kept
}

fn crash_after(done: [Step], lost: [Int]) -> ModelCrash {
  var disk = [Letter.zero; 3], expected: List<Listing> = [:x]
  for at, step in done {
    match step {
      :write(block, letter) => if not lost.has(at) { disk[block] = letter }
      :flush => {}
      :may(listing) => expected.push(listing)
      :must(listing) => expected = [listing]
    }
  }

  ModelCrash {
    line: first_step_line + done.size - 1,
    lost: lost.map(at => first_step_line + at),
    disk: disk.map(letter => if letter is :zero { "." } else { letter.name }).join(""),
    expected: Listing.all.filter(listing => expected.has(listing)).map(listing => "{listing.name}"),
  }
}
