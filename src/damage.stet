// What can be damaged, and what each command does about it.
//
// A damaged file fails any command, and a damaged block fails any chart that opens it. A change
// that meets one does its work without that block, and notes it in its Findings. Then `response`
// alone decides whether the change fails, warns or says nothing.
import time { Timestamp }
import ./stores { Purpose }

// A whole file can't be used.
pub data Damaged { file: Text }

Damaged is Shown {
  fn text(self) -> LogLine { "{@file} is damaged" }
}

// One block can't be used, and nor can any below it. The times are those of its readings.
pub data DamagedBlock { file: Text, first: Moment, last: Moment }

DamagedBlock is Shown {
  fn text(self) -> LogLine {
    "{@file} is damaged, in the block from {Timestamp.of(@first)} through {Timestamp.of(@last)}"
  }
}

// Where a change can meet a damaged block.
pub type Step =
  | copying          // the blocks to a new file
  | finding_repeats  // among the readings that it adds
  | building_in      // late readings

type Response = refuse | warn | ignore

table response(purpose: Purpose, step: Step) -> Response {
  :add     | _            => :warn
  :compact | _            => :refuse
  :refresh | :building_in => :refuse
  // These only copy blocks that are shared or read-only, and a backup mustn't stop them.
  _        | _            => :ignore
}

// Only `add` prints warnings.
claim every purpose: Purpose {
  every step: Step { (response(purpose, step) is :warn) == (purpose is :add) }
}

// The damaged blocks that a change has met, in order.
pub type Findings { purpose: Purpose, met: Set<(Step, DamagedBlock)> = Set() }

pub fn Findings.new(purpose: Purpose) -> Findings { Findings { purpose } }

pub fn Findings.note(edit self, step: Step, block: DamagedBlock) { @met.add((step, block)) }

// Fails with the first block that the change can't go on past.
pub fn Findings.check(self) {
  // A damaged block never keeps a reading out.
  claim if @purpose is :add { succeeds }

  for (step, block) in @met {
    if response(@purpose, step) is :refuse { fail block }
  }
}

// Gives each block once, and as part of `file`, though it may have been met in the file that was
// copied to that one.
pub fn Findings.warnings(self, file: Str) -> Set<DamagedBlock> {
  warned = @met.filter(((step, _)) => response(@purpose, step) is :warn)
  Set.of(warned.map(((_, block)) => DamagedBlock { ..block, file }))
}
