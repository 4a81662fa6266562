# Reviews

## 2027-01-08, after Undo for dots (31fd193)

One small bug. I found no wrong dish, count, hint, seal or Undo.

**What I tried,** on the released site in Chromium:

- 35 whole games on drawn nights, near and far, with about 3,800 drawn actions. I compared the ways left, outlooks, forecasts, numbers of readings, hints, seals and every Undo with a separate model that read the printed book. Few of them came down to one way, so I also played for five seals on purpose.
- Two tabs, coming back from another page, full storage, a damaged save, a page from before forecasts, and odd night numbers.
- Dragging, a double click on Hand in, Ctrl+Z with Caps Lock and a Russian keyboard, keys around menus and dialogs, scrolling through 166 readings, and windows from 320 to 2560 wide.

I didn't listen to the sound, or try another browser or a real phone.

### Bug

**1. A forecast's chosen look changes by itself while it's still listed.** Nothing is lost, but the readings that you're studying are swapped for another look's.

- *Input.* On night 1, with nothing saved, choose Slow. Dot 1, 5 above dish I, 2, 5 above VI and 1, 2 above VIII. Release the west pane, and three seconds later the middle. Open the forecast for VIII and choose "clear Star". When the west pane lands, that look goes, and "clear liquid 2,040" is chosen. Click "clear liquid" yourself, and wait for the middle pane to land.
- *Right answer.* "clear liquid" stays chosen, now with 240 ways. README.md says that the chosen look "stays chosen as the counts change, for as long as it's listed".
- *What it did.* The choice and the readings jumped to "red liquid 480", with "clear liquid 240" still in the list.
- *Also with two tabs.* Dot 1, 5 above dish I, open its forecast and choose "red liquid". In a second tab, rub off the 1. In the first, click "clear liquid", which is now the only look. Undo in the second. The first jumps back to "red liquid", though "clear liquid 14,400" is listed.

### For the owner to decide

I saw each of these. The first three are gaps that README.md names.

1. **An old tab takes away Foresight, without a word.** With a page from before forecasts (384b1b1) open on night 2, I finished night 1 as Grand Alchemist in today's page. One dot in the old tab made night 1 Master Alchemist, for good. It needs a tab that has been open since that version.
2. **One bad character in the save starts every night afresh.** Damage to night 2 also cleared a finished night 1. It's announced, as you asked, but the page offers no way to get the sound nights back.
3. **A wipe can still lose a plan for good.** Wipe a pane, click the arrow to the next night and go Back: the dots are gone and Undo is disabled. That's what the ticket asks for, but the arrow is one stray click too.
4. **After a failed save, a tab may never save again.** Fill the storage, dot night 2, free the storage, and dot night 1 in a second tab. The first tab's next dot still isn't saved, and a reload loses all of its night 2. It does say "Your changes couldn't be saved on this device." Without the second tab, it recovers.
5. **On a phone, Undo can change what you can't see.** At 390 by 800, dot the east pane, swipe to the west and press Undo. The dot goes, and the panes don't move to show it.
6. **On a very short screen, Undo covers a ring.** At 568 by 320, scrolled to the top, a tap on the last ring above dish IX took back the dot before it, and there's no Redo. At 667 by 375 and 844 by 390 it doesn't.
7. **With both warnings showing, 1280 by 800 scrolls** by 35 pixels. Either one alone fits.
