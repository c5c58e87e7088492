# Keep It or Let Go

A decluttering queue for someone who's moving to a smaller home. It draws the new home's storage as
five cabinets, piles whatever doesn't fit on top, and brings up your things one at a time.

1. **Belongings.** List what you own, with rough sizes, last use, accessories and sets.
2. **Storage.** List the closets, shelves and cupboards that you'll have, and see what goes in each.
   To overrule that, click a line and pin things to a space. The card and Belongings can pin too.
3. **Decide.** Keep (K), sell (S), give away (G) or box for later (B), or split a quantity among
   those. One click sells or gives a thing with its accessories. Ctrl+Z undoes a step. To change an
   older verdict, click it under Belongings.
4. **Lists.** Print a sheet for each destination, and one to unpack by.

A first visit opens an example, and "Start my own" clears it. There's no server. The move is saved
in the browser, and the menu downloads or opens a backup.

It's written in Stet, whose pages are experimental. This one has been tried only in Chromium.

    stet run --watch    # serves the page
    stet test           # runs the tests
    stet prove          # proves the claims
    stet release        # writes the site to site/dist

## The rules

**Things fit only if this packing finds a place for all that's staying:** kept, boxed or in the
queue.

1. Take things one at a time, largest first, and equal sizes in the order listed. A quantity is that
   many separate things, which may go in different spaces.
2. Begin with the pinned ones. Put each where it's pinned. If that space no longer holds it, it's
   left over, and is never put elsewhere.
3. Then put each unpinned one in the space of its kind with the least room left that still holds it,
   or the first listed of those that tie. If no space holds it, it's left over.

"Too much" and then "Something is too big", which is only about unpinned things, come first in the
headline. After those comes "Some things have no place", with what's left over, largest first. The
cabinets, their percentages, "Without this" and the queue's order go by volume alone.

**It sometimes turns down a load that cleverer packing would get in.** With two spaces of 100 L, and
things of 50, 40, 40, 30, 20 and 20 L, the last is left over, though 50 + 30 + 20 and 40 + 40 + 20
would go in. Pinning both 40s to the second space gets them in.

**Storage and the Unpacking sheet show that packing,** with a line for each item in each space, and
"No place yet" for what's left over. Lines go largest thing first, and then in the order listed.
Under Storage, a list of twelve or more shows ten, and the rest unfold. On the sheet, a line says
"Not all decided" if any of that item is boxed or in the queue, as a kept accessory is when it has
been stranded.

**Any number of an item can be pinned to each space, of any kind,** unless that's more in all than
are staying. Lack of room never refuses a pin. Pinning gives no verdict, and is one step for Undo.

**The form for pins gives the liters that Save would push out.** For each other item, it counts how
many more would have no place than now. Nothing is taken off for what gains a place, and a thing
that only moves to another space isn't pushed out.

**A pinned thing counts in its space's kind instead of its own, even if it's left over.**

- An item's turn in the queue, its card's caption and "Without this" go by the fullest kind that any
  of it counts in. A tie goes to the leftmost cabinet.
- "One more round" offers each kind in which something left over counts, and that kind's cabinet has
  no ornament. Going through it again takes back what's kept or boxed of every item that has any
  counted there, and leaves the pins.
- A pin doesn't say which ones are meant. The cabinets draw the kept ones as the pinned ones, then
  the boxed, and then those in the queue.

**When fewer are staying, the unpinned ones go first.** Then pins come off, from the last listed
space backward. Taking a verdict back doesn't restore them, but Undo does. Removing a space unpins
what was pinned to it, and any other correction leaves the pins alone. In a file that was edited by
hand, pins to an unlisted space are dropped, and then any excess comes off in the same way.

**A thing can go together with its accessories.** The card names its item's accessories, theirs and
so on, in the order listed. But an accessory is suggested for removal only when everything it serves
is going, so these are left out:

- One that also serves something that would stay, and so its own accessories too. A tripod isn't
  named with the camera while it serves a telescope that's kept, boxed or in the queue. Accessories
  that serve each other can go together.
- All of them, if Sell would leave some of the card's item kept or boxed.
- One that's already all sold or given. Any accessories of its own that are staying are still named.

"Sell with accessories" and "Give with accessories" give the item its verdict as Sell and Give away
do, and give the same to all that's kept, boxed or in the queue of each one named. That's one step
for Undo. They say "Breaks the set" if they'd break any whole set, the item's or an accessory's.

**Boxed things count as undecided, and take up room.** So boxing never makes things fit.

**"Most overfull" is the whole percentage shown, and then the liters over.** So 100.1% can come
before 100.9%.

**Set names that read the same make one set.** Matching ignores case, the number and kind of spaces
between words, characters that don't show, such as a zero-width space, and whether apostrophes and
quotation marks are curly or straight. In the form, a piece takes the spelling that the set's other
pieces have. **Other look-alikes stay different sets,** such as a hyphen and a dash, an apostrophe
and a prime (′), or a Latin and a Cyrillic "e". So do "Tea things" and "Teathings".

**A name is blank if it has only spaces and characters that don't show,** which are control
characters and those that Unicode calls ignorable. A blank set name means no set. The forms refuse a
blank name for an item or a space, and in a saved move or a backup it's read as "Unnamed". A thing
that's served twice counts once, where it was first named.

**An answer covers what follows it.** "Split it anyway" stands until the set is whole again, and
changing an accessory's own verdict counts as its answer. "Keep all" is the answer for every piece
of that set that's then stranded. It answers for no other item, and for no later stranding.

**Starting afresh, loading the example and opening a backup ask "Replace this move?"** unless it's
empty or the untouched example. Replacing it is one step for Undo. A file that can't be read is
refused without the question.

**A saved move that can't be read gets a warning,** which offers its text exactly as it was. That
stays, in every tab and through changes and reloads, until it's dismissed, which deletes the text. A
later unreadable move gets a warning of its own, beside any that's still there.

## What's proved and what's tested

Here an *item* is one row under Belongings, which may be several *things*. A thing is *going* if
it's to be sold or given, and *staying* if it's kept, boxed or in the queue.

These are proved, of the code in site/src/rules:

- **Quantities add up.** Kept, sold, given and undecided make the quantity owned, for each item and
  in the totals. Each total counts just its own verdict, and each thing is on the list for just one
  destination.
- **A verdict does just what was chosen.** None of these changes what's listed or how many are
  owned, and the first two change no other item.
  - On the card, it goes to all that the card asks about. What was already sold or given stays so.
  - A split is saved as entered, unless it's more than are owned.
  - Mending a set gives all of its pieces the one verdict, even those already sold or given.
  - Opening the boxes takes back just what's boxed.
  - Another round takes back just what's kept or boxed of the items that count in that kind.
- **Going together lets go of just the item and the accessories that were named.** The item gets its
  verdict as from Sell or Give away, and all that's staying of each accessory gets the same. No
  other item changes, and what was already sold or given stays so.
- **An accessory is named to go along only if all that it serves would then be going.** Each is the
  item's accessory, directly or through others, has some staying, and is named once, in the order
  listed. None is named if some of the item would stay. Otherwise, an accessory of the item or of a
  named one is left out only if it's all going already, or serves something else that would stay.
- **Adding, correcting or removing something leaves the rest alone,** except that nothing goes on
  serving a removed item, or stays pinned to a removed space. A corrected item keeps its verdicts,
  unless its quantity falls below them, which puts them all back in the queue. It isn't proved that
  adding or correcting keeps the order listed, which settles ties in the packing.
- **No item, space or set has a blank name, and no item serves another twice.** Which names are
  blank is only tested, and so is the forms' refusal. An item's or a space's name that got past a
  form would be stopped by a check that's made on every save.
- **Never are more pinned than are staying,** and every pin is to a listed space. Pins are saved as
  entered, unless they're too many or the item has been removed. Pinning changes no quantity, no
  verdict and no other item. When too few are staying, just the excess pins come off, from the last
  listed space backward. Otherwise, no verdict or correction changes a listed space's pins.
- **The liters that the five kinds count add up to all that's staying,** with each pinned thing in
  its space's kind, and each of the rest in its own.
- **An accessory is stranded just when some of it is staying, and all that it serves is going,**
  down to the last one. Each time that happens it's in the queue, even if it was kept or boxed, and
  one verdict on the card settles it. So does a split of the accessory or mending its set, even if
  that's what strands it. Nothing that has just been kept or boxed comes straight back as stranded.
- **Things fit just when** something is listed, no kind of storage is over capacity, nothing that's
  staying and unpinned is bigger than every space of its kind, and the packing leaves nothing over.
  A space holds its volume, rounded down to a whole liter. The figure for "Without this" is the room
  that a sale or a gift really leaves.
- **The packing could really be done, going by volume.** A pinned thing is whole in the space that
  it's pinned to, or is left over. Each of the rest is whole in one space of its kind, or is left
  over. No space is given more than it holds.
- **Nothing is left over that would still go in** a space of its kind or, if it's pinned, beside the
  other pinned things in its space. The kinds for "One more round" are just those in which something
  left over counts.
- **Each thing that's staying is counted on just one line** of the packing, in a space or with no
  place, and a space's lines add up to no more liters than it holds.
- **A set is broken just when its pieces are bound for different places:** the new home (kept or
  boxed), a sale or a gift. Each time that one is broken, by whatever change, it's among the sets to
  bring up until it's mended or accepted. Each of the four verdicts gets a warning just if it would
  break a whole set.
- **The queue** has just the items that still need a verdict, including those stranded accessories,
  each once. They come in this order:
  1. First the accessories of what the latest verdict, split or mending let go, then those of other
     items that are all going, then the other pieces of a set that has been begun, then the rest.
  2. Within each of those, fuller storage first, by its percentage rounded up to a whole number, and
     then by its liters over. A kind where no space holds a liter is the fullest. An item goes by
     the fullest kind that any of it counts in, or the leftmost of those that tie.
  3. Within a kind, the longest unused first, and then the bulkiest, by all of it that's staying.

One thing is proved of the page itself: **starting afresh, loading the example or opening a backup
goes ahead only after a yes, or after finding that there's no work to lose.** What counts as work,
and what the question says, are only tested.

Otherwise the proofs stop at the edge of rules/, and none rules out a panic or a hang. These are
only tested:

- All that the page shows and prints, including the picture, and that each control calls the right
  rule. So it's tests that show that the page suggests removing only an accessory that's stranded or
  can go along, that a click takes the ones that the card named, and that the page says that things
  fit only by the rule above. site/src/promises.tests compares the headline, the closing card, the
  captions, "Without this", the suggestions, the badges, the warnings, the totals, the lists, the
  ornaments and the lines under Storage with a plain model, on each side of the limits and through
  generated moves, with and without pins.
- "Sell with accessories" and "Give with accessories" warn just if they'd break a whole set. It's
  proved that the warning is right for a trial copy of the move, but not that the trial does what
  the click would.
- Accessories that serve each other are named to go along, and so are those of one that's all going
  already. The model tries every choice of accessories, and takes the most that can go.
- The packing is the one that the three steps give. It puts as many of an item into a space as will
  go, all at once, so that large quantities cost no time, and is compared with a plain model that
  packs them one at a time. So are the order of the lines, and the number pinned on each.
- A broken set holds up the queue, and the verdict keys do nothing meanwhile.
- Which set names match, on names that are drawn and typed in different ways.
- An accessory that's going is marked if something that it serves is kept.
- The forms, saving, backups, the warning of an unreadable move, Undo and use from two tabs.
  A double click or a held key gives one verdict.
- An open form takes in what another tab saves, and asks about a field that both have changed. It
  ignores a click outside it, and asks before Back or a reload would lose an entry. It closes if
  another tab removes what it's about. A name under "An accessory for" has to be picked or cleared.
- The form for pins shows each space's room as it would be with what's typed, and says what would
  have no place. The liters that it says are pushed out are compared with the plain model. It
  follows the spaces that another tab adds or removes, and asks before saving if a number was typed
  for one of those.

A saved move or a backup is checked as it's read, and refused if its quantities don't add up, a
number is out of range, as a negative pin is, or two spaces share an id. Otherwise it's read as the
form would save it, even if it was edited by hand. Only part of that is proved:

- **Proved:** no quantity or verdict changes, and pins come off just as the rule above says. A blank
  name becomes "Unnamed", and any other stays. Each item serves just the other listed items that it
  named, once each and in the order first named. Each piece stays in its set, unless that set's name
  is blank, and each set has one spelling.
- **Only tested:** that's the spelling of the set's first listed piece, and "Split it anyway" stands
  whichever piece's spelling it was given under. The page reads its own move back in this way after
  every change, and that alters nothing.

Packing is by volume. The page knows nothing of shapes or of the gaps between things, so measure
only the room that you'll really use. Quantities, liters and lengths are whole numbers from 1 to
9,999. Undo goes back 100 steps, and is forgotten at a reload or when another tab makes a change.

## The code

In site/src, rules/ has the rules, with no state or views. move.stet holds the saved move and makes
every change to it, and unreadable.stet looks after any that couldn't be read. views/ has the
screens, with their styles and page tests beside them. model.tests is the plain model. It repeats
the rules on purpose, so don't have it call them. A plan is saved as plan.stet's `Written`, so a new
field goes in both, and is read back by `Written.tidied`.

The page uses Stet's look, icons, data table, undo, drafts, dialogs, toasts, tabs, menus, tooltips,
shortcuts, comboboxes and file button. It leaves out extra/sortable, since the queue's order is
worked out and not dragged, and extra/tree_view, since an accessory can serve several things. A
space's lines are a plain list and not a data table, since they have one column and a fixed order. A
verdict is reported in a line under the card and not in a toast, which would cover the next item's
buttons on a phone.
