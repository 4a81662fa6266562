# Potions Down the Pane

A puzzle in a web page. You have eight unlabeled bottles, a book of reactions and three windowpanes, and the master is back at dawn.

1. **Dot.** Pick up a bottle, by a click or the keys 1 to 8, and click the rings along the top of a pane. You can also drag it there.
2. **Release.** Grooves lead the drops together in stages. Each meeting may fizz, change color, or make a compound that reacts farther down. Frost hides all that, and a pane runs only once.
3. **Examine.** Click a dish on the sill for its *readings*, which are the ways that the book could explain it. You can watch each one run on a clear pane, and pencil it in.
4. **Label** all eight, and hand them in. The frost melts, your panes run again in full color, and you earn up to four seals. The cat gives hints, at the price of one.

Each night has its own book and bottles. Its number is in the address, as in `/?night=12`, so a link gives a friend the same puzzle. Your games are kept in the browser.

It's written in Stet, whose pages are experimental, and it has only been tried in Chromium.

    stet run --watch    # serves the page
    stet test           # needs Node 22.15 or later, and Chromium
    stet prove
    stet release        # writes the site to site/dist

## The rules

- **Every meeting follows the printed book.** A pair that isn't printed doesn't react. Two drops become one, which is the compound that they make, or else the substance from the wide groove. It keeps the fizz and the dyes of both, and dyes mix like paint. A drop that meets nothing runs on as it is.
- **Each bottle holds exactly one distinct substance.** These eight *essences* all look like water. The three compounds, Pearl, Quartz and Star, are known by sight.
- **The book is regenerated if two substances could trade names** without changing any reaction. It's also regenerated if a larger shuffle of the essences' names could go unnoticed.
- **Animation speed never changes which drops meet.** A cascade is worked out whole, by a function that's given no time or speed, and the animation only reads it.
- **Only the dishes can be examined** until the labels are handed in. Readings and hints come from the dishes, and never from a look in the bottles.

Three panes that are poorly planned can leave you guessing. The page says how many labelings are left, and only the true one counts as right.

## What's proved

- The list of pairs that's made for each of the book's headings has just the pairs with that reaction, and every reaction has a heading.
- A cascade starts with the contents of the bottles that were dotted. Its drops change only where grooves join, and there they change as the first rule says.
- Each essence is in exactly one of the eight bottles.
- No book can exist that fails the check for two substances that could trade names, and no book has two essences that every other substance treats alike.
- At any speed and frame rate, an animation passes the stages in order, skips none, and ends on the dish that was worked out.
- Until a frosted drop has passed the last stage, it's given to the painter as plain water. No reaction or colored trail is given under frost, and no dish before its drop lands.
- No move changes a released pane or a game that's been handed in, and no two bottles carry the same label.
- A hint lists just the essences that its bottle has in the labelings that were found. Finding those is only tested.
- Seals are earned if and only if every label is right. Which ones is only tested.

## What's only tested

- That a book is always found, and that no larger shuffle of names leaves it the same.
- That every groove leads to its dish, that grooves don't cross, and how dyes mix.
- The search for readings and labelings, which is compared with counts worked out by hand, and which kept the truth in every generated game.
- That three panes are enough. A simple planner is certain of every label on each of the first 40 nights.
- All that the page prints, paints and does: the book, the dishes, the frost, the three speeds, hints, the verdict, reloading, several tabs, damaged storage and small screens.

No test listens to the chimes.

## The code

It's in site/src, with each file's tests beside it.

| | |
|-|-|
| rules/ | The game and its claims, with no vars or views. Start with book, drop and channel. |
| paint/ | The drawing on the canvases. |
| views/ | The markup, and its styles. |
| session, diary | The state of the night that's being played, and what's saved. |

A saved game holds only dots and notes, and its book and bottles come from the night's number. So a change to how those are invented changes every saved game and shared link. A page test pins the first night's book.

The page uses Stet's look, icons, dialogs, shortcuts and data table. It leaves these parts:

- The notes aren't a data table, since they're a fixed board of 64 toggles with nothing to sort or type. Nor is the book, which is a list of pairs under headings.
- The tags are plain selects and not menus, since their options need no markup.
- Dragging a bottle doesn't use extra/sortable, since the bottle stays on its shelf and nothing is reordered.
- On a phone the panes are swiped and aren't tabs, since they're one picture.
- The cat's words aren't toasts or tooltips, since they have to stay while you think.
