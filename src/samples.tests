// Short ways to write readings in tests.
import io
import ./blocks { BlockFile }
import ./series { Reading }
import ./timelines { Period }

pub fn second(n: Int) -> Moment { Moment.from_seconds(n) }

pub fn reading_at(n: Int, value: i32) -> Reading { Reading { time: second(n), value } }

// One reading a second, from second 0.
pub fn each_second(values: [i32]) -> List<Reading> {
  List.filled_by(values.size, n => reading_at(n, values[n]))
}

pub fn seconds(from: Int, to: Int) -> Period { Period { from: second(from), to: second(to) } }

pub fn here() -> io.Folder { io.Folder.open_to_edit(".") }
pub fn new_file(name: Str = "blocks") -> BlockFile { BlockFile.open_to_write(here(), name, 0) }
