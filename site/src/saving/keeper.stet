// A slot that has failed to save stops hearing other tabs, and can't be changed once one of them
// has saved. A keeper stands in for it until it saves again.
import json { Json }
import storage

pub trait Mergeable {
  // Carries the changes that turned `before` into this value over to what's `saved` now.
  merged(self, before: Self, saved: Self) -> Self uses nothing
}

// `ours` is `saved` with the changes that couldn't be saved.
data Backlog<T> { saved: T, ours: T }

// `key` is the slot's. `on.outside_change` runs only while there's a backlog, which is when the
// slot's own doesn't.
pub helper keeper<T: Mergeable + Json + Equal + Copy + Owned>(
  slot: storage.slot<T>,
  key: Str,
  on.outside_change,
) {
  var backlog: Backlog<T>? = none
  live other_tabs = storage.watch(key, on.outside_change: if @backlog is not none { read_again() })

  pub live value: T = @backlog?.ours else slot.value

  // Takes in what other tabs have saved, and writes nothing.
  pub fn read_again() {
    behind = @backlog else return slot.read_again()

    // Text that's missing or damaged has nothing to merge.
    saved = json.try_decode<T>(Storage.get(:local, key) else return) else return
    @backlog = Backlog { saved, ours: behind.ours.merged(behind.saved, saved) }
    if saved != behind.saved { on.outside_change() }
  }

  // Changes the newest value and saves it, backlog and all. What can't be saved is the new backlog.
  pub fn change<R: Owned>(make_change: pure fn(edit T) -> R) -> R {
    read_again()
    if edit @backlog is some(backlog) {
      returned = make_change(edit backlog.ours)
      slot.set(@value)
      if not slot.has_failed { @backlog = none }
      return returned
    }

    saved = slot.value
    returned = slot.change(make_change)
    if slot.has_failed { @backlog = Backlog { saved, ours: slot.value } }
    returned
  }

  // Tries again to save the backlog, with no further change.
  pub fn retry() {
    if @backlog is not none {
      change(_ => {})
    }
  }
}
