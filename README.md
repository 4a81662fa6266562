# Potions Down the Pane

A puzzle in a web page. You have eight unlabeled bottles, a book of reactions and three windowpanes, and the master is back at dawn.

1. **Dot.** Pick up a bottle, by a click or the keys 1 to 8, and click the rings along the top of a pane. You can also drag it there. The rings that lead to one dish share a tray, which has its numeral.
2. **Forecast.** The line under a dotted pane is its *outlook*, which says how many ways to label the shelf it could leave. Click a dotted dish for its *forecast*: each look that it could have, how many ways would give it, and what it would mean. Looking is free.
3. **Release.** Grooves lead the drops together in stages. Each meeting may fizz, change color, or make a compound that reacts farther down. Frost hides all that, and a pane runs only once.
4. **Examine.** Click a dish on the sill for its *readings*, which are the ways that the book could explain it. You can watch each one run on a clear pane, and pencil it in.
5. **Label** all eight, and hand them in. The frost melts, your panes run again in full color, and you earn up to five seals. The fifth, *Foresight*, is for finishing with a pane that was sure to settle it, and one to spare. The cat gives hints, at the price of one.
6. **Undo** takes back a change to your dots or your notes, and so does Ctrl+Z or Cmd+Z.

Each night has its own book and bottles. Its number is in the address, as in `/?night=12`, so a link gives a friend the same puzzle. The last is 9223372036854775806, which links to no next one. Your games are kept in the browser.

It's written in Stet, whose pages are experimental, and it has only been tried in Chromium.

    stet run --watch    # serves the page
    stet test           # needs Node 22.15 or later, and Chromium
    stet test --scripts # also restarts Chromium's graphics, and needs Python 3.10 or later
    stet prove
    stet release        # writes the site to site/dist

## The rules

- **Every meeting follows the printed book.** A pair that isn't printed doesn't react. Two drops become one, which is the compound that they make, or else the substance from the wide groove. It keeps the fizz and the dyes of both, and dyes mix like paint. A drop that meets nothing runs on as it is.
- **Each bottle holds exactly one distinct substance.** These eight *essences* all look like water. The three compounds, Pearl, Quartz and Star, are known by sight.
- **The book is regenerated if two substances could trade names** without changing any reaction. It's also regenerated if a larger shuffle of the essences' names could go unnoticed.
- **Animation speed never changes which drops meet.** A cascade is worked out whole, by a function that's given no time or speed, and the animation only reads it.
- **Only the dishes can be examined** until the labels are handed in. Readings and hints come from the dishes, and never from a look in the bottles.
- **A pane's outlook says what releasing it could leave.** Until the labels are handed in, each unreleased pane with a dot has one. The ways left to label the shelf are grouped by the dishes that they'd give on that pane, and the line is the first that applies: "Nothing left to learn." if one way is left, "Would tell you nothing." if there's one group, "Sure to settle it." if every group has one way, and otherwise "At worst 1,234 ways left.", with the size of the largest group.
- **A dish's forecast lists each look that it could have,** with how many of the ways left would give it. The most come first, and ties go alphabetically, ignoring capitals. Each dotted dish of such a pane has one while more than one way is left, and it closes once that's no longer so. The chosen look has the readings that it would have if it landed, which can be watched but not penciled in. If your notes rule it out, they're listed without the notes. It's the top one at first, and whenever the chosen one goes. A look stays chosen for as long as it's listed, whether or not it was clicked, and even if the old one comes back.
- **Outlooks and forecasts are never wrong, give nothing away, and are free.** They go by the dishes that have landed and that pane's own dots, and not by your notes, other panes' dots or drops that are still running. The counts add up to the ways left, the dish that lands has one of the looks, and a pane never leaves more ways than its outlook allowed. Looking isn't a hint or a step for Undo, and saves nothing.
- **The picked reading stays picked for as long as it's listed,** in a dish or a forecast, and it's the one that's penciled in. It's the first one at the start, and whenever the picked one goes, however the list has been sorted. That one then stays in the same way, even if the old one comes back. Another look in a forecast starts at its own first reading.
- **Every list of readings is summed up,** by the essences that each bottle has in it, alphabetically.
- **Foresight is for leaving nothing to luck.** It comes only with Thrift, and is earned if the pane that brought the ways down to one was sure to, going by all the panes released before it, landed or not. Dots on an unreleased pane don't count. A pane that was released before there were forecasts never earns it, though it counts as released earlier, so a game that was finished then keeps its seals and rank. Five seals make a Grand Alchemist.
- **At dawn the notes are marked.** A right label keeps its tick, a wrong one says "wrong", and that bottle's true square says "true", even if it was crossed out.
- **Undo takes back the last action on the dots or the notes,** and changes nothing that the action didn't change. Ctrl+Z or Cmd+Z does the same unless a dialog or menu is open. A step is a dot that's put on, replaced or rubbed off, a wipe, a square, a tag, a peel, a whole penciled reading or one hint's marks, if it changed a ring or a mark. Undo goes back through all the steps, newest first, and there's no Redo. The bottle that you hold stays, a hint stays counted, and labels that were handed in can't be undone. The dots and notes are saved but the steps aren't: they're forgotten on a reload, on leaving the night, and when another tab changes that night's dots or notes.
- **A released pane keeps its dots,** whichever tab released it. Undo passes over the steps on that pane, and still takes back those on the other panes and the notes, from before the release as well as after. It's enabled only while there's one of those, so a press always takes something back.
- **Undo stays within reach of the panes, and lies over nothing.** In a narrow or very short window, where the notes' Undo is out of view, there's a second one beside the panes until dawn. It has a column to itself, and stays on screen for as long as they do.
- **A hint crosses out just what its bottle can't hold,** so it rubs out that bottle's crosses on essences that are still possible. Being told of a clash, when no one bottle is to blame, is free.
- **The labels that are judged are the ones that you were asked about.** If another tab changes that night's game while "Hand in these labels?" is open, the question closes, nothing is handed in, and the page says why. That stays until you dismiss it, try again or leave the night.
- **A tab that can save does, and never erases what another tab saved.** If a save fails, the page says so and play goes on. Once there's room, the next move or change of setting saves all that the tab hadn't, and the warning goes. But if another tab has meanwhile saved a change to the same night, the saved game stands. This tab drops its unsaved moves on that night, even a release, shows the saved game, and goes on from there. The speed and the sound each go by the same rule.
- **A damaged save is announced, and isn't mended.** All nights are saved as one text. If any of it can't be read, every night starts afresh, and the page says so until you dismiss that, even after a reload. The next move, or dismissing it, moves the old text to "diary.unread" in the browser's storage. A tab that was already open keeps its nights, and has nothing to announce, unless another starts afresh before it next saves.
- **If the browser restarts its graphics, the pictures are drawn again** as soon as it gives them back, and nothing in the game changes.
- **With reduced motion the drops still run,** since they're the game. But a meeting only ripples, with no flash or sparks, the bubbles are still, and a rehearsal plays just once.

Three panes that are poorly planned can leave you guessing. The page says how many labelings are left, and only the true one counts as right.

## What's proved

The proofs cover the game's rules, in site/src/rules. They say that an answer is right, but not that one always comes. The page around the rules is only tested: what it asks them, and how it shows and saves their answers.

**The book and the bottles**

- No book can exist in which two substances, essences or compounds, could trade names, and the check for that refuses no other book.
- No shuffle of the essences' names leaves an invented book the same. The compounds keep their names in this, since they're known by sight.
- Every reaction has a heading in the book, which lists just the pairs that have that reaction.
- Each essence is in exactly one of the eight bottles.

**The panes**

- A cascade starts with the contents of the bottles that were dotted. Its drops change only where grooves join, and there they react as the book says. The drop that runs on keeps the fizz and the dyes of both.
- A drop's look has its fizz, its compound if it is one, and the color that its dyes mix to.
- A dish is dry just if none of its grooves was dotted. It fizzes, or shows a dye, just if a meeting above it had that reaction, and holds a compound only if one made it.
- At any speed and frame rate, an animation passes the stages in order, skips none, and ends on the dish that was worked out.
- Without frost, the drops, trails, meetings and reactions to be drawn are the real ones.
- Under frost, a drop looks like water until it has passed the last stage, and no reaction or colored trail shows. No dish shows before its drop lands.

**What the player can learn**

- The clues are the dishes of the panes that were released and have landed, and no others.
- Until the labels are handed in, two shelves that gave the same dishes can't be told apart. They give the same clues, and the same drops, trails and meetings at every moment.
- The ways left to label the shelf are all those that explain every dish, each once, and no others. The true one is always among them.
- A dish's readings are all the ways to label its bottles that explain it and that the notes allow, each once, and no others.
- A hint lists just the essences that its bottle has in the ways that are left, so it never rules out the truth. It crosses out just the others, and labels the bottle if one is left.
- The cat has a hint whenever the notes leave open a square that the dishes rule out. When it has none, it reports a clash just if no way that's left agrees with the notes. That it stops giving hints, which cost a seal, once it has nothing to add is only tested.

**Outlooks and forecasts**

- An outlook is the first of its four lines that applies, and "at worst" gives the size of the largest group. The shortcuts that make it quick change no answer.
- A forecast has each look that some way would give, once, with just the number of ways that give it, and no other look.
- A dotted dish's counts add up to the ways left, and the dish that really lands has one of its looks.
- Once a pane's dishes are among the clues, no more ways are left than its outlook allowed.
- Two shelves with the same book, whose landed dishes are the same, get the same outlooks and forecasts, whatever is still running.
- The essences that sum up a bottle are just those that it has in the list.

**Moves and seals**

- Once a pane is released, no move changes it, and the same goes for a game that's been handed in. Only handing in eight labels ends a game.
- Handing in does nothing if the game has changed since you agreed to it, so the labels that are judged are the ones that you agreed to.
- No two bottles carry the same label. Marking a square changes no other, except that a label replaces any in its row or column.
- A hint changes no other bottle's marks, except to take a label that it needs. Peeling the labels leaves the crosses. Only marking, hints, peeling and Undo change the notes.
- A hint that's been taken stays counted, and no other move counts as one.
- Truth is earned just if every label is right, and the other seals only with it: Proof just if one way was left, Wit just if no hint was taken, and Thrift just if Proof was earned with a clean pane. None is counted twice.
- The order that the panes were released in is recorded, and nothing else changes it.
- Foresight is earned just if Thrift is, and some pane was sure to settle it, going by the dishes of the panes released before it. A pane from before there were forecasts counts as earlier, and never earns it.
- At dawn a square is judged right just if it's labeled and true, wrong just if it's labeled and isn't, and missed just if it's true and isn't labeled.

**Undo**

- Straight after a move that changed a dot or a note, Undo brings back the dots and notes from just before it. An action that changes neither isn't a step.
- Undo takes back the newest step that has anything left to take back, and changes only what that step changed. The older steps stay.
- A released pane keeps its dots. Undo never takes back a release, the price of a hint, or handing in.
- Undo is offered just when it would change a dot or a note.
- If the dots or notes change without a step, as when another tab changes them, all the steps are forgotten.

What the other moves do to the dots of an unreleased pane is only tested: that a dot goes on its ring, that a wipe clears just its pane, and that nothing else, even a release, moves a dot.

**Unsaved moves**

- When a tab's unsaved games are merged with the saved ones, no saved night is lost, and a game that another tab changed stands. Every other night that this tab changed is kept, and the rest are just as they're saved.

When that merge is made, which games it's given, and saving its answer are only tested.

## What's checked as it runs

Indexes and ranges are guarded wherever the compiler can't rule out a mistake. So is that a clue has a dot, that a rehearsed reading, or a way that's counted in a forecast, names all of its dish's bottles, that an outlook has a way to go by, and that the book has a recipe for the example. A saved game is checked as it's read, for its shape, for a label that's on two bottles, and for an order of release that repeats a pane or has a clean one, but not for whether it was honestly played.

## What's only tested

- That a book is always found, and that grooves don't cross.
- That the whole page, with its readings, forecasts, hints and questions, is the same for two shelves that give the same dishes. Five scenes are played with one such pair. The canvas is compared at a few points, and the chimes by their pitch and their moment.
- That nights stay as they are. The books and bottles of the first 1,000 are pinned, with 161 far ones, 900 dishes and a saved game.
- That three panes are enough. A simple planner is certain of every label on each of the first 40 nights.
- Which panes have landed, and that the seals go by the right count of ways and the right pane.
- Which panes have an outlook and which dishes a forecast, that they keep up with dots, landings and other tabs, that a forecast closes, and that looking saves nothing.
- That a reading or a look stays chosen while it's listed, through drawn changes from another tab, and that the picked reading is the one that's rehearsed and penciled in.
- That games from before there were forecasts open as they were, with their seals and rank.
- Which bottle a hint is about, whether it's called a mistake, and that the page counts each hint that it tells.
- That each action is one step for Undo, when the steps are forgotten, and its buttons and keys. Drawn actions in two tabs are compared with a list of all that the dots and notes have been.
- That Undo leaves the bottle that you hold, and that the dots it brings back are saved and have their outlooks and forecasts.
- That Undo lies over no ring, dish, forecast or other button, and is in view with the rings. The panes are scrolled through at 48 drawn window sizes.
- That the game you agree to is the one that you were asked about: the question closes, and nothing is handed in, whichever way another tab changes the game.
- That a tab saves again once there's room, with its settings, and that the warning goes. Drawn turns of three tabs, with and without room, are compared with a model.
- That a damaged save is announced, and that each link opens the night that it names.
- That every picture comes back after the browser restarts its graphics. A script crashes Chromium's, by night, with a rehearsal open, and at dawn.
- That the cat's answer goes once the dishes or the notes change.
- That the arrow keys change nothing in a game, and a number picks up its bottle, whichever of the page's controls has the focus. An open dialog or menu keeps the numbers to itself.
- The order of the readings, of the looks and of the essences that sum up a bottle, the count of right labels, and the rank.
- All that the page prints, paints and does: the book, the dishes, the frost, the trays, the sparks, the three speeds, reduced motion, turning the sound off, hints, the verdict, the notes at dawn, reloading, several tabs, damaged storage and small screens.

Tests also compare the search with trying every labeling, outlooks and forecasts with running every way's cascades, the check for twins with really trading two names, and Undo with replaying the game without the action.

How quick dotting is was measured by hand, and no test checks it. With all 27 rings dotted and nothing released, a dot or its Undo takes about 20 ms in Chromium on a desktop processor, and opening the largest forecast about 130 ms. Passing over 10,000 steps on a released pane takes about 30 ms. With 2,000 nights saved a dot takes about 25 ms, or 60 ms while saving fails.

The tests hear which notes are struck, but not what the browser makes of them.

## The code

It's in site/src, with each file's tests beside it.

| | |
|-|-|
| rules/ | The game and its claims, with no vars or views. Start with book, drop and channel. |
| paint/ | The drawing on the canvases. |
| views/ | The markup, and its styles. |
| session, diary | The state of the night that's being played, what's saved, and the steps for Undo. |
| keeper | The changes that couldn't be saved, until they can. |

A saved game holds only dots, notes and the order that its panes were released in, and its book and bottles come from the night's number. So a change to how those are invented changes every saved game and shared link. The tests in rules/night.tests are there to catch that. A page from before there were forecasts drops the order from every night when it saves, so those panes no longer earn Foresight.

A browser has no lock on its storage, so if two tabs save within a few milliseconds, one's move may be lost. A tab that has stayed open since before a new version doesn't save if that would erase something which only the new one knows of. It shows the warning until it's reloaded.

The compiler keeps the shelf from all code outside rules/, and the page learns of it through the three functions in rules/sight.stet. The proof that shelves can't be told apart covers those three. It wouldn't see a fourth, or a new method of `Glimpse`.

The port `Meddler`, in session.stet, lets a test shuffle the bottles and keep the book. The real page never does. The port `Speaker`, in chimes.stet, lets a test listen.

The page uses Stet's look, icons, dialogs, menus, shortcuts and data table. It leaves these parts:

- The notes aren't a data table, since they're a fixed board of 64 toggles with nothing to sort or type. Nor is the book, which is a list of pairs under headings.
- A forecast's looks are radio buttons and not a data table. They're one choice in a fixed order, which the arrow keys go through and one Tab leaves.
- Dragging a bottle doesn't use extra/sortable, since the bottle stays on its shelf and nothing is reordered.
- The steps for Undo are a list and not extra/undo, whose history can't be looked through. Undo has to know whether any step is left that isn't on a released pane.
- On a phone the panes are swiped and aren't tabs, since they're one picture.
- The cat's words aren't toasts or tooltips, since they have to stay while you think.
- The two warnings are the look's alerts and not toasts. They stay while you play, and a toast would lie over the notes or the bottles.
