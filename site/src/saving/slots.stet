// The two places in the browser's storage. Each has a keeper, and every change goes through that.
import storage
import ../moves
import ./formats { Diary, Settings }
import ./keeper { keeper }

const diary_key = "diary"
const settings_key = "settings"

// A keeper doesn't make its own slot, since Stet guards a key against renaming only if the slot is
// given a constant. Another tab's save is heard by the slot, or by the keeper once a save has
// failed, and Undo has to learn of it either way.
live diary_slot = storage.slot(diary_key, Diary {}, on.outside_change: moves.catch_up())
pub live diary = keeper(@diary_slot, diary_key, on.outside_change: moves.catch_up())

live settings_slot = storage.slot(settings_key, Settings {})
pub live settings = keeper(@settings_slot, settings_key)

// A tab that read the diary before it was damaged still has its nights, and will save them again.
pub live is_diary_lost = @diary_slot.is_unreadable and @diary_slot.found is none

// The two share one warning, so a move or a change of setting retries the other's save too.
pub fn change_diary<R: Owned>(make_change: pure fn(edit Diary) -> R) -> R {
  @settings.retry()
  @diary.change(make_change)
}

pub fn change_settings(make_change: pure fn(edit Settings)) {
  @diary.retry()
  @settings.change(make_change)
}
