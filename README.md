# Keep It or Let Go

A decluttering queue for someone who's moving to a smaller home. It draws the new home's storage as
five cabinets, piles whatever doesn't fit on top, and brings up your things one at a time.

1. **Belongings.** List what you own, with rough sizes, last use, accessories and sets.
2. **Storage.** List the closets, shelves and cupboards that you'll have.
3. **Decide.** Keep (K), sell (S), give away (G) or box for later (B), or split a quantity among
   those. Ctrl+Z undoes a step. To change an older verdict, click it under Belongings.
4. **Lists.** Print a sheet for each destination.

A first visit opens an example, and "Start my own" clears it. There's no server. The move is saved
in the browser, and the menu downloads or opens a backup.

It's written in Stet, whose pages are experimental. This one has been tried only in Chromium.

    stet run --watch    # serves the page
    stet test           # runs the tests
    stet prove          # proves the claims
    stet release        # writes the site to site/dist

## An open question

The brief has four verdicts, but its sum names kept, sold, given and undecided. Here **boxed counts
as undecided, and undecided things take up room**, since they come along unless they're let go. So
boxing never makes things fit. If boxes were meant to be stored elsewhere, that would have to change.

## The rules

These are proved, of the code in site/src/rules:

- **Quantities add up.** Kept, sold, given and undecided make the quantity owned, for each item and
  in the totals. A verdict on one item changes no other, and never changes how many are owned.
- **An accessory is stranded just when every last one of everything it serves is sold or given,**
  and some of it is still staying.
- **Things fit just when** something is listed, no kind of storage is over capacity, and nothing
  that's staying is bigger than every space of its kind. Turning a space's measurements into liters
  is only tested.
- **A set is broken just when its pieces are bound for different places:** the new home (kept or
  boxed), a sale or a gift.
- **The queue** has everything that lacks a verdict, and nothing that has wholly gone. Once a verdict
  on the card lets a thing go, one of its accessories is first, if any is in the queue. If the first
  item is neither an accessory of something that's going nor a piece of a set, no item in the queue
  is from a fuller kind of storage. The percentage that measures fullness is only tested.

These are only tested:

- All that the page shows and prints, including the picture. So it's tests that show that the page
  suggests removing only a stranded accessory, and says "Everything fits" only by the rule above.
- The rest of the queue's order. After accessories come the other pieces of a set that has been
  begun. Within a kind of storage, the longest unused come first, and then the bulkiest.
- A kept or boxed accessory comes back once when it's stranded. A broken set holds up the queue
  until it's mended or accepted, and the card's buttons say beforehand which would break it.
- Lowering a quantity below the verdicts already given puts them all back in the queue.
- The forms, saving, backups, Undo and use from two tabs. A backup that doesn't add up is refused.
  A double click or a held key gives one verdict.

"Fits" is by volume. The page knows nothing of shapes or of the gaps between things, so measure only
the room that you'll really use. Quantities, liters and lengths are whole numbers from 1 to 9,999.
Undo goes back 100 steps, and is forgotten at a reload or when another tab makes a change.

## The code

In site/src, rules/ has the rules, with no state or views. move.stet holds the saved move and makes
every change to it. views/ has the screens, with their styles and page tests beside them.

The page uses Stet's look, icons, data table, undo, dialogs, toasts, tabs, menus, tooltips,
shortcuts, comboboxes and file button. It leaves out extra/sortable, since the queue's order is
worked out and not dragged, and extra/tree_view, since an accessory can serve several things. A
verdict is reported in a line under the card and not in a toast, which would cover the next item's
buttons on a phone.
