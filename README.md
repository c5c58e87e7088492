# Keep It or Let Go

This is a web page for someone who's moving to a smaller home. You list what you own and the storage
that you'll have, and it brings up your belongings one at a time, to be kept, sold, given away or
boxed for later. It draws the new home filling up, notices when you part a lens from its camera or
break up a set, and prints a list for each destination.

There's no server. Your work is saved in the browser, and the menu downloads or opens a backup. The
page is written in Stet, whose pages are experimental, and has been tried only in Chromium.

## Run it, and plan a small move

With Stet and node 22.15 or later installed, run this in the project's folder, and open
http://127.0.0.1:8080.

    stet run --watch

1. A first visit opens an example, which is "593 L too much". Click **Start my own** to clear it.
2. Under **Belongings**, click **Add belongings**. Fill in each of these rows and click **Add**, and
   then click **Done**. For the records, pick the record player from the list that drops down.

   | What is it?   | How many | Liters each | Goes in | Last used  | An accessory for |
   |---------------|----------|-------------|---------|------------|------------------|
   | Record player | 1        | 40          | Shelves | Years ago  |                  |
   | Records       | 70       | 1           | Shelves | Years ago  | Record player    |
   | Books         | 120      | 3           | Shelves | This month |                  |

3. Under **Storage**, click **Add storage**, **Bookcase** and **Save**. The bookcase holds 355 L and
   you own 470 L, so the picture says "115 L too much", and Shelves is at 133%.
4. Under **Decide**, the records come up first, since they're the bulkiest of what's longest unused.
   Click **Keep**. The record player is next. Click **Sell**.
5. The records come back with "Consider letting this go too", since you'd have nothing to play them
   on. Click **Give away**. The picture now says "5 L too much".
6. The books are last. Click **Split them up**, and type 110 beside Keep. Click **Rest** beside Give
   away, and then **Save**. The picture says "Everything fits", with Shelves at 93% and 25 L free.
   The line under it reads "110 kept + 1 to sell + 80 to give + 0 undecided = 191 owned".
7. Under **Lists** are four sheets to print. Keep has 110 × Books, and Sell has 1 × Record player.
   Give away has 70 × Records and 10 × Books. Unpacking puts 110 × Books in the Bookcase.

Under Decide, the keys K, S, G and B keep, sell, give away and box. Ctrl+Z undoes a step. To change
an older decision, click it under Belongings. To choose where something goes, click its line under
Storage, or use the pin button under Decide or Belongings.

## The words used here

- A **move** is everything that you've listed and decided.
- An **item** is one row under Belongings, such as 12 Teacups. A **thing** is one of its quantity,
  such as one teacup.
- A **space** is one closet, shelf or cupboard. Each space and each item has a **kind**, which is
  Closets, Shelves, Kitchen, Drawers or Utility. The picture draws each kind as one **cabinet**, and
  piles on top whatever doesn't fit. The **headline** is above it.
- A **verdict** is to keep, sell, give away or box for later. Items wait for one in the **queue**,
  and the **card** under Decide shows the first. A **split** shares an item among the verdicts.
- A thing is **going** if it's to be sold or given, and **staying** if it's kept, boxed or in the
  queue. It's **undecided** if it's boxed or in the queue. So boxing never makes things fit.
- An **accessory** is an item that **serves** others, as a lens serves a camera. It's **stranded**
  when some of it is staying and all that it serves is going, down to the last thing.
- A **set** is the items that share a set name, which are its **pieces**. It's **broken** when its
  pieces are bound for different places: the new home (kept or boxed), a sale or a gift.
- The **packing** is the page's choice of a space for each thing that's staying. A thing that gets
  none is **left over**. To **pin** a thing is to choose its space yourself.

## What's proved and what's tested

Each rule below is listed as proved or as only tested. A proved rule holds for every input, of the
code in site/src/rules. No proof rules out a panic or a hang.

The proofs stop at the edge of that folder, except for one about replacing a move. So it's only
tested that the page shows and prints what the rules work out, including the picture, and that each
control calls the right rule. That includes suggesting the removal of only an accessory that's
stranded or can go along, and saying that things fit only when they do.

To test those, site/src/promises.tests compares the page with a slow and plain model, on each side
of the limits and through generated moves, with and without pins. It reads the headline, the closing
card, the captions, "Without this", the suggestions, the badges, the warnings, the totals, the
lists, the cabinets' ornaments and the lines under Storage.

## The rules

### Listing items and spaces

Quantities, liters and lengths are whole numbers from 1 to 9,999. A name is **blank** if it has only
spaces and characters that don't show, which are control characters and those that Unicode calls
ignorable.

These are proved:

- Adding, correcting or removing something leaves the rest alone, except that nothing goes on
  serving a removed item, or stays pinned to a removed space.
- A corrected item keeps its verdicts, unless its quantity falls below them, which puts them all
  back in the queue.
- No item, space or set has a blank name. A blank set name means no set.
- An item that's served twice by one accessory counts once, where it was first named.

These are only tested:

- The page tells which names are blank, and the forms refuse one for an item or a space. One that
  got past a form would be stopped by a check that's made on every save.
- Adding or correcting keeps the order listed, which settles ties in the packing.

### Verdicts

These are proved:

- Kept, sold, given and undecided add up to the quantity owned, for each item and in the totals.
  Each total counts just its own verdict, and each thing is on the list for just one destination.
- Giving or taking back a verdict never changes what's listed or how many are owned.
- A verdict on the card goes to all that the card asks about, and changes no other item. What was
  already sold or given stays so.
- A split is saved as entered, unless it's more than are owned, and changes no other item.
- "Open the boxes" takes back just what's boxed.

It's only tested that a double click or a held key gives one verdict.

### Accessories

The card names the accessories that can **go along** with its item, and one click then sells or
gives them all.

These are proved:

- The rules find an accessory stranded just when it is. Each time that happens it's in the queue,
  even if it was kept or boxed.
- Changing an accessory's own verdict, on the card or by a split, is its answer, even if that's what
  strands it. Mending a set, as by "Keep all", is the answer for each piece that's then stranded. An
  answer covers no other item and no later stranding. Nothing that has just been kept or boxed comes
  straight back as stranded.
- An accessory is named to go along only if all that it serves would then be going. Each is the
  item's accessory, directly or through others, and is named once, in the order listed.
- None is named if Sell would leave some of the item kept or boxed. Otherwise, an accessory of the
  item or of a named one is left out only if it's all going already, or serves something else that
  would stay. So a tripod isn't named with the camera while it serves a telescope that's staying,
  and nor is the tripod's bag. One that's all going is never named.
- "Sell with accessories" and "Give with accessories" give the item its verdict as Sell and Give
  away do, and give the same to all that's staying of each one named. No other item changes, and
  what was already sold or given stays so.

These are only tested:

- Accessories that serve each other are named to go along, and so are the staying accessories of one
  that's all going already. The model tries every choice of them, and takes the most that can go.
- A click takes the ones that the card named, and is one step for Undo.
- An accessory that's going is marked if something that it serves is kept.

### Sets

To **mend** a broken set is to click "Keep all", "Sell all" or "Give all".

These are proved:

- The rules find a set broken just when it is. Each time that one is broken, by whatever change,
  it's among the sets to bring up until it's mended or accepted. "Split it anyway" accepts it until
  it's whole again.
- Mending a set gives all of its pieces the one verdict, even those already sold or given.
- Each of the four verdicts gets the warning "Breaks the set" just if it would break a whole set.

These are only tested:

- A broken set holds up the queue, and the verdict keys do nothing meanwhile.
- "Sell with accessories" and "Give with accessories" get that warning just if they'd break any
  whole set, the item's or an accessory's. It's proved to be right for a trial copy of the move, but
  not that the trial does what the click would.
- Set names that read the same make one set, which is tested on names that are drawn at random and
  typed in different ways. Matching ignores case, the number and kind of spaces between words,
  characters that don't show, such as a zero-width space, and whether apostrophes and quotation
  marks are curly or straight. In the form, a piece takes the spelling that the other pieces have.
- Other look-alikes stay different sets, such as a hyphen and a dash, an apostrophe and a prime (′),
  or a Latin and a Cyrillic "e". So do "Tea things" and "Teathings".

### Pins

A thing **counts in** its item's kind, unless it's pinned. Then it counts in its space's kind
instead, even if it's left over.

These are proved:

- Any number of an item can be pinned to each space, of any kind, and lack of room never refuses a
  pin. Pins are saved as entered, unless they're more in all than are staying, or the item has been
  removed. Pinning changes no quantity, no verdict and no other item.
- Never are more pinned than are staying, and every pin is to a listed space.
- When fewer are staying, the unpinned ones go first. Then just the excess pins come off, from the
  last listed space backward. Otherwise no verdict or correction changes a listed space's pins, so
  taking a verdict back doesn't restore them.
- The liters that the five kinds count add up to all that's staying.

These are only tested:

- Pinning is one step for Undo, and Undo restores pins that came off.
- A pin doesn't say which things are meant. The cabinets draw the kept ones as the pinned ones, then
  the boxed, and then those in the queue.
- The form for pins shows each space's room as it would be with what's typed, and says what would
  have no place.
- It also gives the liters that Save would push out, which are compared with the model's. For each
  other item, it counts how many more would have no place than now. Nothing is taken off for what
  gains a place, and a thing that only moves to another space isn't pushed out.

### The packing

Packing is by volume. The page knows nothing of shapes or of the gaps between things, so measure
only the room that you'll really use. It takes three steps.

1. Take things one at a time, largest first, and equal sizes in the order listed. One item's things
   may go in different spaces.
2. Begin with the pinned ones. Put each where it's pinned. If that space no longer holds it, it's
   left over, and is never put elsewhere.
3. Then put each unpinned one in the space of its kind with the least room left that still holds it,
   or the first listed of those that tie. If no space holds it, it's left over.

This sometimes turns down a load that cleverer packing would get in. With two spaces of 100 L, and
things of 50, 40, 40, 30, 20 and 20 L, the last is left over, though 50 + 30 + 20 and 40 + 40 + 20
would go in. Pinning both 40s to the second space gets them in.

These are proved:

- A space holds its volume, rounded down to a whole liter.
- The packing could really be done, going by volume. Each thing that isn't left over is whole in the
  space that it's pinned to, or else in one of its kind. No space is given more than it holds.
- Nothing is left over that would still go in a space of its kind or, if it's pinned, beside the
  other pinned things in its space.
- Each thing that's staying is counted on just one line of the packing, in a space or with no place,
  and a space's lines add up to no more liters than it holds.

These are only tested:

- The packing is the one that the three steps give. The code puts as many of an item into a space as
  will go, all at once, so that large quantities cost no time. The model packs them one at a time.
- Storage and the Unpacking sheet have a line for each item in each space, with the number pinned,
  and "No place yet" for what's left over. Lines go largest thing first, and then in the order
  listed. Under Storage, a list of twelve or more shows ten, and the rest unfold.
- On the sheet, a line says "Not all decided" if any of that item is boxed or in the queue, as a
  kept accessory is when it has been stranded.

### Whether things fit

The cabinets, their percentages, the card's "Without this" and the queue's order go by volume alone,
and not by the packing. If the queue is empty and things don't fit, the page offers "One more round".

These are proved:

- Things fit just when something is listed and none of these three is so. Otherwise the first that
  applies decides the headline.
  1. "Too much" means that some kind of storage is over capacity.
  2. "Something is too big" means that an unpinned thing that's staying is bigger than every space
     of its kind.
  3. "Some things have no place" means that the packing leaves something over.
- The figure for "Without this" is the room that a sale or a gift really leaves.
- The kinds for "One more round" are just those in which something left over counts. Going through
  one again takes back just what's kept or boxed of every item that has any counted there, and
  leaves the pins.

These are only tested:

- "Some things have no place" names what's left over, largest first.
- A cabinet has no ornament on top while something left over counts in its kind.

### The order of the queue

One kind is **fuller** than another by the percentage shown, which is rounded up to a whole number,
and then by its liters over. So 100.1% can come before 100.9%. A kind where no space holds a liter
is the fullest. An item goes by the fullest kind that any of it counts in, or the leftmost cabinet
of those that tie.

It's proved that the queue has just the items that still need a verdict, including stranded
accessories that have had no answer, each once and in this order:

1. First come the accessories of what the latest verdict, split or mending let go, then those of
   other items that are all going, then the other pieces of a set that has been begun, and then the
   rest.
2. Within each of those, the fuller kind comes first.
3. Within a kind, the longest unused comes first, and then the bulkiest, by all of it that's staying.

It's only tested that the card's caption and "Without this" speak of the kind that its item goes by.

### Forms, Undo and two tabs

These are all only tested:

- Undo goes back 100 steps, and is forgotten at a reload or when another tab makes a change.
- An open form ignores a click outside it, and asks before Back or a reload would lose an entry. A
  name under "An accessory for" has to be picked or cleared.
- An open form takes in what another tab saves, and asks about a field that both have changed. It
  closes if another tab removes what it's about.
- The form for pins follows the spaces that another tab adds or removes, and asks before saving if a
  number was typed for one of those.

### Saved moves and backups

A saved move or a backup is checked as it's read, and refused if its quantities don't add up, a
number is out of range, as a negative pin is, or two spaces share an id. Otherwise it's read as the
forms would save it, even if it was edited by hand.

These are proved:

- Reading changes no quantity or verdict. Pins to an unlisted space are dropped, and then any excess
  comes off as it does when fewer are staying.
- A blank name for an item or a space is read as "Unnamed", and any other stays. Each item serves
  just the other listed items that it named, once each and in the order first named.
- Each piece stays in its set, unless that set's name is blank, and each set has one spelling.
- Starting afresh, loading the example or opening a backup goes ahead only after a yes, or after
  finding that there's no work to lose. This is the one proof about the page itself.

These are only tested:

- Saving and backups work, and the files described above are refused.
- A set is read with its first listed piece's spelling, and "Split it anyway" stands whichever
  piece's spelling it was given under.
- The page reads its own move back after every change, and that alters nothing.
- The question is "Replace this move?", and there's work to lose unless the move is empty or the
  untouched example. Replacing it is one step for Undo. A file that can't be read is refused without
  the question.
- A saved move that can't be read gets a warning, which offers its text exactly as it was. That
  stays, in every tab and through changes and reloads, until it's dismissed, which deletes the text.
  A later unreadable move gets a warning of its own, beside any that's still there.

## The code

    stet test           # runs the tests
    stet prove          # proves the claims
    stet release        # writes the site to site/dist

It's all in site/src.

- rules/ has the rules, with no state or views. Start at plan.stet, which says what every change to
  a move has to keep true. The changes are in its parts, in rules/plan/.
- rules/plan/saving.stet has the saved layout, and all the steps of reading it back. A new field of
  a plan goes in answers.stet's `Answers`, which is saved as it stands. If a file's value for it has
  to be tidied, do that in `Written.tidied`.
- move.stet holds the saved move and makes every change to it, and unreadable.stet looks after any
  that couldn't be read.
- views/ has the screens, with their styles and page tests beside them.
- The tests at the top each follow one subject across the screens, such as two tabs. They share
  rules/samples.tests, which makes items and moves, and visits.tests, which works the page. app.tests
  follows the example above.
- model.tests is the plain model. It and the spec functions repeat the rules on purpose, so don't
  merge them with the code that they check.

The page uses Stet's look, icons, data table, undo, drafts, dialogs, toasts, tabs, menus, tooltips,
shortcuts, comboboxes and file button. It leaves out extra/sortable, since the queue's order is
worked out and not dragged, and extra/tree_view, since an accessory can serve several items. A
space's lines are a plain list and not a data table, since they have one column and a fixed order. A
verdict is reported in a line under the card and not in a toast, which would cover the next item's
buttons on a phone.
