// Adds a long input to a pyramid. It acts as if each batch of readings were given to `Pyramid.add`.
// But a batch nearly always comes in order and after all that's stored, so its blocks are written
// as it comes. If it turns out not to, they're taken back, and the batch is held in memory.
import ./blocks { BlockFile }
import ./damage { Findings }
import ./pyramids { Mark, Pyramid }
import ./series { Reading }
import ./traces { Span }

// The most readings that are held in memory at once.
const default_batch_size = 1 << 20

// `mark` is set while the batch is being appended, and `held` has it otherwise.
pub type Intake {
  batch_size: Size,
  pub readonly count: Int = 0,
  mark: Mark? = none,
  held: List<Reading> = [],
}

pub fn Intake.new(batch_size: Size = default_batch_size) -> Intake { Intake { batch_size } }

pub fn Intake.add(
  edit self,
  edit pyramid: Pyramid,
  edit file: BlockFile,
  span: Span,
  edit findings: Findings,
) {
  var rest = span.noting_steadiness()
  while rest.size() > 0 {
    size = min(rest.size(), @batch_size - @count % @batch_size)
    @add_to_batch(edit pyramid, edit file, rest.first(size))
    rest = rest.after(size)
    @count += size
    if @count % @batch_size == 0 { @end_batch(edit pyramid, edit file, edit findings) }
  }
}

fn Intake.add_to_batch(edit self, edit pyramid: Pyramid, edit file: BlockFile, span: Span) {
  if @held.is_empty() and pyramid.can_append(span) {
    if @mark is none { @mark = pyramid.mark(file) }
    return pyramid.append(edit file, span)
  }

  if @mark.take() is some(mark) { @held = pyramid.take_back(edit file, mark) }
  for at in 0..span.size() { @held.push(span.reading(at)) }
}

// This has to be called after the last readings too.
pub fn Intake.end_batch(
  edit self,
  edit pyramid: Pyramid,
  edit file: BlockFile,
  edit findings: Findings,
) {
  @mark = none
  if not @held.is_empty() { pyramid.add(edit file, @held.take(), edit findings) }
}
