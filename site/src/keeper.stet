// A slot that has failed to save stops hearing other tabs, and can't be changed once one of them
// has saved. A keeper stands in for it until it saves again.
import json { Json }
import storage

pub trait Mergeable {
  // Carries the changes that turned `before` into this value over to what's `saved` now.
  merged(self, before: Self, saved: Self) -> Self uses nothing
}

// `ours` is `saved` with the changes that couldn't be saved.
data Backlog<T> { saved: T, ours: T }

// `key` is the slot's.
pub helper keeper<T: Mergeable + Json + Equal + Copy + Owned>(
  slot: storage.slot<T>,
  key: Str,
  on.outside_change,
) {
  var backlog: Backlog<T>? = none
  live other_tabs = storage.watch(key, on.outside_change: merge_backlog())

  pub live value: T = @backlog?.ours else slot.value

  pub fn read_again() {
    if @backlog is none { slot.read_again() } else { merge_backlog() }
  }

  pub fn change<R: Owned>(make_change: pure fn(edit T) -> R) -> R {
    read_again()
    if edit @backlog is some(backlog) {
      answer = make_change(edit backlog.ours)
      write_backlog()
      return answer
    }

    saved = slot.value
    answer = slot.change(make_change)
    if slot.has_failed { @backlog = Backlog { saved, ours: slot.value } }
    answer
  }

  pub fn save_backlog() {
    merge_backlog()
    write_backlog()
  }

  fn write_backlog() {
    slot.set(@backlog?.ours else return)
    if not slot.has_failed { @backlog = none }
  }

  // Text that's missing or damaged has nothing to merge.
  fn merge_backlog() {
    behind = @backlog else return
    saved = json.try_decode<T>(Storage.get(:local, key) else return) else return
    @backlog = Backlog { saved, ours: behind.ours.merged(behind.saved, saved) }
    if saved != behind.saved { on.outside_change() }
  }
}
