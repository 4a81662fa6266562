# Reviews

## 2027-01-08, a second look at the same code (50c6b6e)

Two more small bugs. Neither loses a save or gives a wrong count. The bug and the seven points in the review below are still open.

**What I tried,** on the released site in Chromium, keeping to what that review left out:

- The readings: sorting them and then penciling one in, tabbing through 144, and keeping them open through a landing and another tab's moves.
- Double clicks and double taps on Release and on the buttons that open or close a dish, a forecast and How to play, at eight window sizes. What covers what, at 13 phone and tablet sizes with touch.
- A held Enter, the number pad, AZERTY and QWERTZ keys, and high-contrast colors.
- Storage that's blocked, cleared by another tab, or full during Undo. Damaged settings, a frozen tab, Back while drops run or a dialog is open, and a restart of the browser's graphics.
- Nine nights from the first dot to dawn at 1280 by 800, none of which scrolled. 128 rehearsals, which left no animation running. A diary of 2,000 nights, where a dot takes about 95 ms.

I saw that the first dot's chime starts, but didn't hear it. Touch, the keyboards and high contrast were emulated, and I tried no other browser.

### Bugs

**1. The panes stay blank after the browser restarts its graphics.** A browser can do that by itself, as after a driver reset. I had to force it, so I can't say how often a player would meet it.

- *Input.* Open night 1 in a Chromium whose canvases are accelerated. Without a GPU, start it with `--use-angle=swiftshader --enable-unsafe-swiftshader --ignore-gpu-blocklist --enable-gpu --enable-gpu-rasterization`. Send the DevTools command `Browser.crashGpuProcess`, and wait a few seconds.
- *Right answer.* The panes are drawn again once the browser has given the canvases back, which it did. The grooves are what a player plans by: they show which drops meet, in what order, and which runs on.
- *What it did.* All three panes went plain blue, with no grooves, frost, sill or saucers, and no message. The rings, drops, trails and puddles still showed, and Release still spent a pane. They were still blank after a release and 20 seconds more. Resizing the window or reloading brings them back.

**2. The reading that you picked is swapped for another, which is then penciled in.** It takes two tabs or windows, as when you keep the notes in view in one, since a dish covers them.

- *Input.* On night 1, with nothing saved, dot 1, 5 above dish I and release the west pane. Examine dish I, and pick the second reading, "Cinder Dusk". In a second tab, cross out bottle 1 as Ash. In the first, click "Pencil in this reading".
- *Right answer.* Bottle 1 is labeled Cinder and bottle 5 Dusk. The cross rules out only "Ash Dusk", and the reading that was picked is still listed.
- *What it did.* The highlight moved to "Cinder Fable" with no message, and bottle 5 was labeled Fable. The reading that's being watched in a forecast jumps in the same way.

### For the owner to decide

1. **Undo covers a forecast on an ordinary phone.** At 375 by 667, scrolled to the top, dot 1, 2, 3 above dish IX. Undo lies over its numeral and most of "forecast", and a tap there took back the 3. The "?" in the dish is still clear. It's covered at 1024 by 690 too. This is point 6 below, on larger screens.
2. **In high contrast, the picked reading's first name can't be read.** With forced colors and a light theme, it's dark brown on dark blue. The rehearsal beside it still names it.

## 2027-01-08, after Undo for dots (31fd193)

One small bug. I found no wrong dish, count, hint, seal or Undo.

**What I tried,** on the released site in Chromium:

- 35 whole games on drawn nights, near and far, with about 3,800 drawn actions. I compared the ways left, outlooks, forecasts, numbers of readings, hints, seals and every Undo with a separate model that read the printed book. Few of them came down to one way, so I also played for five seals on purpose.
- Two tabs, coming back from another page, full storage, a damaged save, a page from before forecasts, and odd night numbers.
- Dragging, a double click on Hand in, Ctrl+Z with Caps Lock and a Russian keyboard, keys around menus and dialogs, scrolling through 166 readings, and windows from 320 to 2560 wide.

I didn't listen to the sound, or try another browser or a real phone.

### Bug

**1. A forecast's chosen look changes by itself while it's still listed.** Nothing is lost, but the readings that you're studying are swapped for another look's.

- *Input.* On night 1, with nothing saved, choose Slow. Dot 1, 5 above dish I, 2, 5 above VI and 1, 2 above VIII. Release the west pane, and three seconds later the middle. Open the forecast for VIII and choose "clear Star". When the west pane lands, that look goes, and "clear liquid 2,040" is chosen. Click "clear liquid" yourself, and wait for the middle pane to land.
- *Right answer.* "clear liquid" stays chosen, now with 240 ways. README.md says that the chosen look "stays chosen as the counts change, for as long as it's listed".
- *What it did.* The choice and the readings jumped to "red liquid 480", with "clear liquid 240" still in the list.
- *Also with two tabs.* Dot 1, 5 above dish I, open its forecast and choose "red liquid". In a second tab, rub off the 1. In the first, click "clear liquid", which is now the only look. Undo in the second. The first jumps back to "red liquid", though "clear liquid 14,400" is listed.

### For the owner to decide

I saw each of these. The first three are gaps that README.md names.

1. **An old tab takes away Foresight, without a word.** With a page from before forecasts (384b1b1) open on night 2, I finished night 1 as Grand Alchemist in today's page. One dot in the old tab made night 1 Master Alchemist, for good. It needs a tab that has been open since that version.
2. **One bad character in the save starts every night afresh.** Damage to night 2 also cleared a finished night 1. It's announced, as you asked, but the page offers no way to get the sound nights back.
3. **A wipe can still lose a plan for good.** Wipe a pane, click the arrow to the next night and go Back: the dots are gone and Undo is disabled. That's what the ticket asks for, but the arrow is one stray click too.
4. **After a failed save, a tab may never save again.** Fill the storage, dot night 2, free the storage, and dot night 1 in a second tab. The first tab's next dot still isn't saved, and a reload loses all of its night 2. It does say "Your changes couldn't be saved on this device." Without the second tab, it recovers.
5. **On a phone, Undo can change what you can't see.** At 390 by 800, dot the east pane, swipe to the west and press Undo. The dot goes, and the panes don't move to show it.
6. **On a very short screen, Undo covers a ring.** At 568 by 320, scrolled to the top, a tap on the last ring above dish IX took back the dot before it, and there's no Redo. At 667 by 375 and 844 by 390 it doesn't.
7. **With both warnings showing, 1280 by 800 scrolls** by 35 pixels. Either one alone fits.
