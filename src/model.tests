// A slow and obvious version of the store, which shares no code with the real one.
import ./samples { reading_at }
import ./series { Reading }

// There are few enough times and values that they often collide.
pub type Second = Int where 0 <= it < 60
pub data Arrival { second: Second, value: i8 }

// `steady` adds a reading a second after the latest, as a working sensor does.
pub type Batch = scattered(List<Arrival>) | steady(List<i8>)

pub data Model { values: Map<Int, i32> = Map() }

// Returns the batch's readings, for the real store to add too.
pub fn Model.add(edit self, batch: Batch) -> List<Reading> {
  next = (@values.keys().max() else -1) + 1
  added = match batch {
    :scattered(arrivals) => arrivals.map(arrival => reading_at(arrival.second, arrival.value))
    :steady(values) => List.filled_by(values.size, at => reading_at(next + at, values[at]))
  }

  for reading in added { @values[reading.time.seconds()] = reading.value }
  added
}

pub fn Model.readings(self) -> List<Reading> {
  @values.keys().sorted().map(second => reading_at(second, @values[second]))
}
