// The news that the saved nights couldn't be read, which stays until it's dismissed.
import ./formats { Diary, Loss }
import ./slots

pub live is_shown = slots.is_diary_lost or slots.diary.value.loss == Loss.announced

// The first move replaces the damaged text, so the fresh diary has to carry the news from then on.
// A diary that isn't empty is one that another tab has saved since this one found the damage. That
// tab has either kept the nights or told of their loss, and the news may have been dismissed.
pub fn record_in(edit diary: Diary) {
  if diary == Diary {} { diary.loss = :announced }
}

pub fn dismiss() { slots.diary.change(it => it.loss = :dismissed) }
