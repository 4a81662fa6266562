# Potions Down the Pane

This is a puzzle in a web page, for people who like to plan an experiment and reason from what it shows. You have eight unlabeled bottles, a book of reactions and three windowpanes. Drops from the bottles run down a pane and react where they meet, but frost hides everything except the dishes on the sill. You have to label every bottle before the master comes back at dawn.

## Start it

The game is written in Stet, and needs Node 22.15 or later. Run this, and open http://127.0.0.1:8080/?night=1.

    stet run --watch

Each night has its own book and bottles. Its number is in the address, so a link gives a friend the same puzzle. Your games are kept in the browser.

## Play a night

This is night 1, with nothing saved.

1. **Dot the west pane.** Pick up a bottle, by a click or the keys 1 to 8, and click a ring at the top of the pane. You can also drag the bottle there. From left to right, dot 1, 5 above dish I, then 1, 2, 4 above II, and then 8, 1, 6, 3 above III.
2. **Look ahead.** There are 40,320 *ways* to label the shelf at the start, and the dishes rule them out. The line under the pane is its *outlook*, and it says "At worst 142 ways left." Click a dotted dish for its *forecast*, which lists each *look* that the dish could have.
3. **Release the pane.** It runs only once. It lands red liquid, green liquid and fizzing red Pearl, and 2 ways are left.
4. **Examine a dish** by clicking it. Its *readings* are the labels for its bottles that would explain it. You can watch each one run on a clear pane, and pencil it in.
5. **Settle it.** Dot 6, 7 above dish VI. The outlook says "Sure to settle it.", so release the middle pane. It lands blue liquid, and one way is left.
6. **Label the bottles** Ash, Fable, Gloam, Echo, Dusk, Brine, Cinder and Hush, by their tags or in the notes, and hand them in. The frost melts, your panes run again in full color, and the page says "8 of 8 right: Grand Alchemist".

That rank takes all five seals. The cat gives hints, at the price of one seal. Three poorly planned panes can leave several ways, and only the true one counts as right.

## The rules, and how sure they are

Each rule is given once, as proved or as only tested. The proofs cover the code in site/src/rules, and say that an answer is right, but not that one always comes. What the page asks of that code, and how it shows and saves the answers, is only tested, even for a rule that's proved.

### The book and the bottles

The bottles hold eight *essences*, which all look like water. The three *compounds*, Pearl, Quartz and Star, are made by reactions and are known by sight.

These rules are proved:

- Each bottle holds one essence, and each essence is in exactly one bottle.
- No book is used in which two substances could trade names without changing a reaction, and the check for that refuses no other book. Nor does any larger shuffle of the essences' names leave an invented book the same.
- Every reaction has a heading in the book, which lists just the pairs that have it. No other pair reacts.

These are only tested:

- Books are invented until one passes, and one always does.
- A night's number always gives the same book and bottles. The tests pin the first 1,000 nights, 161 far ones, 900 dishes and a saved game.
- Three panes are enough. A simple planner is certain of every label on each of the first 40 nights.
- Each link opens the night that it names. The last night is 9223372036854775806, which links to no next one.

### The panes

These rules are proved:

- The drops start as the contents of the dotted bottles, and change only where grooves join. There they react as the book says, and run on as one drop with the fizz and the dyes of both. It's the compound that they make, or else the substance from the wide groove.
- A drop's look has its fizz, its compound if it is one, and the color that its dyes mix to, like paint.
- A dish is dry just if none of its grooves was dotted. It fizzes, or shows a dye, just if a meeting above it had that reaction, and holds a compound only if one made it.
- Animation speed never changes which drops meet. At any speed and frame rate, the stages pass in order, none is skipped, and the dish is the one that was worked out at the start.
- Under frost, a drop looks like water until it has passed the last stage, no reaction or colored trail shows, and no dish shows before its drop lands. Without frost, what's to be drawn is what really happened.
- Once a pane is released, no move changes it, not even Undo. The order of release is recorded, and nothing else changes it.

These are only tested:

- A dot goes on its ring, a wipe clears just its own pane, and no other move but Undo shifts a dot.
- Grooves don't cross, and the rings that lead to one dish share a tray with its numeral.

### What you can learn

These rules are proved:

- The *clues* are the dishes that were released and have landed, and no others.
- Until the labels are handed in, two shelves that gave the same dishes can't be told apart. They give the same clues, and the same drops, trails and meetings at every moment.
- The ways left are just those that explain every clue, each once, and the true one is always among them.
- A dish's readings are just those that explain it and that the notes allow, each once. Every list of readings is summed up by just the essences that each bottle has in it.
- A hint lists just the essences that its bottle has in the ways left, so it never rules out the truth. It crosses out just the others, rubs out crosses on those that are possible, and labels the bottle if one is left. It changes no other bottle's marks, except to take a label that it needs.
- The cat has a hint whenever the notes leave open a square that the dishes rule out. When it has none, it reports a clash just if no way left agrees with the notes.

These are only tested:

- The page knows which panes have landed, and gives nothing away itself. Five scenes are played with two shelves that give the same dishes, comparing the words, a few points of the canvas, and the pitch and moment of each chime.
- Readings open in alphabetical order, and so do the essences that sum up a bottle.
- The picked reading is the one that's rehearsed and penciled in. It stays picked for as long as it's listed, and so does a forecast's chosen look. At the start, and whenever the choice goes, the first one takes its place, however the readings have been sorted. That one then stays, even if the old one comes back. Another look starts at its own first reading.
- If the dishes show a bottle's notes to be wrong, the hint is about that bottle, and calls it a mistake. Each hint that's told is counted, and the cat stops giving them once it has nothing to add. Being told that, or of a clash, is free. The cat's reply goes once the dishes or the notes change.

### Outlooks and forecasts

These rules are proved:

- An outlook groups the ways left by the dishes that they'd give on its pane, and is the first line that applies: "Nothing left to learn." if one way is left, "Would tell you nothing." if there's one group, "Sure to settle it." if every group has one way, and otherwise "At worst 1,234 ways left.", with the size of the largest group. Once the pane has landed, no more ways are left than its outlook allowed.
- A forecast lists just the looks that some way would give, each once, with the number of ways that give it. The counts add up to the ways left, and the dish that lands has one of the looks.
- Two shelves with the same book and the same landed dishes get the same outlooks and forecasts, whatever is still running.

These are only tested:

- Until the labels are handed in, each unreleased pane with a dot has an outlook. Each of its dotted dishes has a forecast while more than one way is left, and an open forecast closes once that's no longer so.
- Both go by the landed dishes and that pane's own dots, and keep up with them in every tab. Your notes and other panes' dots don't count.
- The looks with the most ways come first, and ties go alphabetically, ignoring capitals.
- The chosen look has the readings that it would have if it landed, which can be watched but not penciled in. If your notes rule it out, they're listed without the notes.
- Looking is free. It isn't a hint or a step for Undo, and it saves nothing.

### The notes and Undo

These rules are proved:

- No two bottles carry the same label. Marking a square changes no other, except that a label replaces any in its row or column. Peeling the labels leaves the crosses. Only marking, hints, peeling and Undo change the notes.
- A *step* is an action that changed a dot or a note. Undo takes back the newest step that has anything left to take back, so it passes over those on a released pane. It puts back just what that step changed, and the older steps stay.
- Undo never takes back a release, the price of a hint, or handing in. It's offered just when it would change a dot or a note.
- If the dots or notes change without a step, as when another tab changes them, all the steps are forgotten.

These are only tested:

- Each of these is one step: a dot that's put on, replaced or rubbed off, a wipe, a square, a tag, a peel, a whole penciled reading, and one hint's marks. There's no Redo.
- Ctrl+Z or Cmd+Z also undoes, unless a dialog or a menu is open.
- Undo leaves the bottle that you hold. The dots that it brings back are saved, and have their outlooks and forecasts. It leaves a released pane alone whichever tab released it.
- The steps aren't saved, so they're also forgotten on a reload and on leaving the night.
- In a narrow or very short window, there's a second Undo beside the panes until dawn. It has a column to itself, lies over nothing, and is in view whenever the rings are. The tests scroll through 48 window sizes.

### Handing in, and the seals

These rules are proved:

- Only handing in eight labels ends a game, and no move changes it after that. Handing in does nothing if the game has changed since you agreed to it.
- *Truth* is earned just if every label is right, and the other seals only with it. *Proof* is earned just if one way was left, and *Thrift* just if Proof was earned with a pane to spare. *Wit* is earned just if no hint was taken. A hint stays counted, no other move counts as one, and no seal counts twice.
- *Foresight* is earned just if Thrift is, and some released pane was sure to settle it, going by all the panes released before it. A pane that was released before the game had forecasts counts as earlier, but never earns it.
- At dawn a square is right just if it's labeled and true, wrong just if it's labeled and isn't, and missed just if it's true and isn't labeled.

These are only tested:

- The seals go by the right count of ways and the right pane. An earlier pane counts toward Foresight even if its drops were still running, and an unreleased one never does.
- The verdict counts the right labels, and the rank goes by the number of seals.
- At dawn a right label keeps its tick, a wrong one says "wrong", and a missed square says "true", even if it was crossed out.
- The labels can't be handed in while drops run.
- If another tab changes that night's game while "Hand in these labels?" is open, the question closes, nothing is handed in, and the page says why. That stays until you dismiss it, try again or leave the night.

### Saving

This rule is proved:

- When a tab's unsaved games are merged with the saved ones, no saved night is lost. A night that another tab changed stands, so this tab drops its unsaved moves on that night, even a release. Every other night that this tab changed is kept, and the rest are as they're saved.

These are only tested:

- The dots, the notes, the panes and the settings outlast a reload, and every tab shares them. A game from an earlier version opens with the seals and rank that it had.
- If a save fails, the page says so, and play goes on. The tab merges in each save that another tab makes, and shows the result. Once there's room, its next move or change of setting saves all that it hadn't, and the warning goes. The speed and the sound are each merged as a night is.
- A damaged save is announced, and isn't mended. Every night starts afresh, and the page says so until you dismiss that, even after a reload. The next move, or dismissing it, moves the old text to "diary.unread" in the browser's storage. A tab that was already open keeps its nights and has nothing to announce, unless another starts afresh before it next saves.

### The page

All that the page prints, paints and does is only tested, including these rules:

- A number picks up its bottle and the arrow keys change nothing in the game, whichever control has the focus. An open dialog or menu keeps the numbers to itself.
- With reduced motion the drops still run, since they're the game. But a meeting only ripples, with no flash or sparks, the bubbles are still, and a rehearsal plays just once.
- With the sound off, no note is struck. The tests hear the notes, but not what the browser makes of them.
- If the browser restarts its graphics, the pictures are drawn again, and nothing in the game changes.

### What's checked as it runs

Indexes and ranges are guarded wherever the compiler can't rule out a mistake. The code also checks that a clue has a dot, that a reading or a way names all of its dish's bottles, that an outlook has a way to go by, and that the book has a recipe for the example in How to play. A saved game is checked as it's read, for its shape, for a label that's on two bottles, and for an order of release that repeats a pane or has a clean one. It isn't checked for whether it was honestly played.

## Known limits

- Stet's pages are experimental, and the game has only been tried in Chromium, with touch and high contrast emulated.
- In high contrast with a light theme, the picked reading's first name is too dark to read. The rehearsal beside it still names it.
- When the warnings of a damaged save and of another tab's change both show, a window of 1280 by 800 scrolls by 35 pixels.
- On a phone, Undo can change a pane that's out of view, and the panes don't move to show it.
- If you wipe a pane and then leave the night, even by a stray click on an arrow, Undo can't bring the dots back.
- All nights are saved as one text, so one bad character starts them all afresh. The page offers no way to get the undamaged ones back.
- A browser has no lock on its storage, so if two tabs save within a few milliseconds, one's move may be lost.
- When two versions of the game share a browser, it matters which was loaded last. This was checked by hand with two builds.
  - If the *newer* was loaded last, as after an update, an old tab that's still open won't save if that would erase something new. It says that it couldn't save, until it's reloaded.
  - If the *older* was loaded last, as after a rollback, it saves and drops what it doesn't know, without a word. A version from before forecasts drops the order of release from every night, so the panes released by then no longer earn Foresight, even on a finished night.

## The code

    stet test           # needs Chromium
    stet test --scripts # also restarts Chromium's graphics, and needs Python 3.10 or later
    stet prove
    stet release        # writes the site to site/dist

The code is in site/src.

| Place | What's there |
|-|-|
| rules/ | The game and its claims, with no vars or views. Start with book, drop and channel. |
| app | The whole page, and its keys. |
| address | Which night this tab is on. |
| session | What a tab knows of tonight: the running drops, the clues, the ways left and the cat's reply. |
| moves | Every move in the game, and the steps for Undo. |
| saving/ | The saved types are in formats, and their places in the browser are in slots. The diary has the games, settings has the speed and the sound, and loss has the news of a damaged save. The keeper holds changes that couldn't be saved yet. |
| views/ | The markup, with each view's styles beside it. site/style.css has the page's layout and the styles that views share. |
| paint/ | The drawing on the canvases. |
| motion, chimes, words | The timing of frames, the sounds, and the sentences that are built from the game. |

A file's tests are beside it, except that Undo's are together in undo.tests. The page tests share helpers.tests, and app.tests plays the night above. Some tests compare the code with a plain model, such as trying every way, or replaying the game without the undone action. Those models and the spec functions look like copies of the code on purpose, so keep them apart from it.

A saved game doesn't hold its book or bottles, which come from the night's number. So a change to how those are invented changes every saved game and shared link, and rules/night.tests is there to catch that.

The compiler keeps the shelf from all code outside rules/, and the page learns of it through the three functions in rules/sight.stet. The proof that shelves can't be told apart covers those three. It wouldn't see a fourth, or a new method of `Glimpse`. The port `Meddler`, in session.stet, lets a test shuffle the bottles and keep the book. The port `Speaker`, in chimes.stet, lets a test listen.

Speed was measured by hand, in Chromium on a desktop processor, and no test checks it. With all 27 rings dotted, a dot or its Undo takes up to about 20 ms, and opening the largest forecast up to about 130 ms. Passing over 10,000 steps on a released pane takes about 30 ms. With 2,000 nights saved a dot takes about 25 ms, or 60 ms while saving fails.

The page uses Stet's look, icons, dialogs, menus, shortcuts and data table. It leaves these parts:

- The notes aren't a data table, since they're a fixed board of 64 toggles with nothing to sort or type. Nor is the book, which is a list of pairs under headings.
- A forecast's looks are radio buttons and not a data table. They're one choice in a fixed order, which the arrow keys go through and one Tab leaves.
- Dragging a bottle doesn't use extra/sortable, since the bottle stays on its shelf and nothing is reordered.
- The steps for Undo are a list and not extra/undo, whose history can't be looked through. Undo has to know whether any step is left that isn't on a released pane.
- On a phone the panes are swiped and aren't tabs, since they're one picture.
- The cat's words and the warnings aren't toasts or tooltips. They have to stay while you play, and a toast would lie over the notes or the bottles.
