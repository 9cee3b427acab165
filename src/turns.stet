// Changes to a store take turns, in the order that they came. The flock on its folder keeps them
// apart, and other programs can take that too. But it goes to whoever asks first once it's free,
// which is nearly always a feed's next batch. So changes also stand in a queue.
//
// A place in the queue is a lock on the folder's byte of that number. Unlike a file, that's never
// shared with a linked copy, and it's gone as soon as its command is.
//
// Both of these locks are on the folder. The one in sharing.stet is on a file of blocks, and has
// nothing to do with turns.
import io { Folder }
import system { Disk }

// Places are numbered from 0 again whenever the queue is empty.
const place_count = 1 << 60

const longest_pause = 20ms

// Waits for the changes that came earlier. Later ones wait until the folder is closed.
pub fn wait_for_turn(folder: Folder) -> io.Lock {
  claim if succeeds { Folder.lock returned _ }

  place = join_queue(folder)
  var pause = 1ms
  loop {
    is_first = place == 0 or not is_taken(folder, 0, place)
    if is_first and try_lock(folder) is some(lock) { return lock }
    if Timer.sleep(pause) is not :woke { fail folder.error("", :canceled) }
    pause = min(pause + 1ms, longest_pause)
  }
}

// Takes the place after the last that's taken. Two that come at once may get the same one.
fn join_queue(folder: Folder) -> Int {
  place = if is_taken(folder, 0, place_count) {
    place_count.partition_point(at => is_taken(folder, at, place_count))
  } else {
    0
  }

  match Disk.lock(folder.handle, place, 1, :shared) {
    :done | :failed(:unsupported) => place
    :failed(reason) => fail folder.error("", reason)
  }
}

// Whether another change has a place from `start` to just before `end`. A disk that can't lock
// bytes has no queue, but the flock still keeps its changes apart.
fn is_taken(folder: Folder, start: Int, end: Int) -> Bool {
  match Disk.is_locked(folder.handle, start, end - start) {
    :locked => true
    :unlocked | :failed(:unsupported) => false
    :failed(reason) => fail folder.error("", reason)
  }
}

// Left to wait by itself, `Folder.lock` would advise ending the change that has the lock.
fn try_lock(folder: Folder) -> io.Lock? {
  folder.lock(wait: 0s) catch io.Error { reason: :busy, .. } { none }
}
