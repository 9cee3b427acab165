// Short ways to write readings in tests.
import io
import ./blocks { BlockFile }
import ./damage { Findings }
import ./pyramids { Pyramid }
import ./series { Reading }
import ./timelines { Period }

pub fn second(n: Int) -> Moment { Moment.from_seconds(n) }

pub fn reading_at(n: Int, value: i32) -> Reading { Reading { time: second(n), value } }

// One reading a second, from second 0.
pub fn each_second(values: [i32]) -> List<Reading> {
  List.filled_by(values.size, n => reading_at(n, values[n]))
}

pub fn seconds(from: Int, to: Int) -> Period { Period { from: second(from), to: second(to) } }

pub fn here() -> io.Folder { io.Folder.open_to_edit(".") }
pub fn new_file(name: Str = "blocks") -> BlockFile { BlockFile.open_to_write(here(), name, 0) }

// These two treat a damaged block as their commands do.
pub fn add_to(edit pyramid: Pyramid, edit file: BlockFile, readings: [Reading]) {
  var findings = Findings.new(:add)
  pyramid.add(edit file, readings, edit findings)
  findings.check()
}

pub fn refresh(edit pyramid: Pyramid, edit file: BlockFile) {
  var findings = Findings.new(:refresh)
  pyramid.refresh(edit file, edit findings)
  findings.check()
}
