# Reviews

Both bugs below have been fixed, and README.md has the answers to questions 2, 6 and 9. The other
questions stand as built.

## 2027-01-08, of 3c6a507

One bug, which takes a file that was edited by hand. None was found in ordinary use.

### Bug: things whose set name is blank in a backup are made into one nameless set

**Input.** Save this as a file, and choose it under "Open a backup":

    {"plan": {"spaces": [], "items": {
      "Plates": {"id": "Plates", "name": "Plates", "kind": "shelves", "liters": 1,
        "last_use": "this_year", "set": "",
        "tally": {"owned": 4, "shares": {"kept": 4}, "waiting": 0}},
      "Skis": {"id": "Skis", "name": "Skis", "kind": "shelves", "liters": 1,
        "last_use": "this_year", "set": "",
        "tally": {"owned": 1, "shares": {"sold": 1}, "waiting": 0}}}}}

Someone gets such a file by deleting the set's name from two things, to take them out of their sets.

**Right answer.** Neither is in a set, so nothing is broken. README.md says that a file is "read as
the form would save it, even if it was edited by hand", and the form saves a blank name as no set.
Opening "Edit Skis" and saving it unchanged does clear the warning.

**What it did.** Decide is held up by "That breaks up a set", with no name, listing the plates and
the skis. "Sell all" sells the four kept plates, and says "All of : to sell." The Keep and Sell
sheets mark both things "Part of" and "Set split up".

The same sentence is broken in two harmless ways. A thing whose name is only spaces gets a card with
no title, though the form refuses that name. A lens with `"serves": ["Camera", "Camera"]` says
"everything it serves: Camera and Camera."

### For the owner to decide

Each was seen, and README.md allows it.

1. **Should a camera take along part of a tripod that's staying?** A kept Tripod serves the Camera
   and a kept Telescope. A Head serves the Tripod, and a Plate serves the Head. Sell the Head and
   keep the Plate. The Camera's card then says "Plate could go along with it", and one click sells
   it, though its only tie to the camera is the tripod. Two rules meet here: the accessories of one
   that stays are left out, and those of one that has gone are still named.
2. **Should "Open a backup" ask before it replaces work?** Its dialog says that it will, but unlike
   "Start afresh" it doesn't ask again or suggest a backup. After the wrong file and a reload, the
   old move is gone for good.
3. **Should a small correction take back every verdict?** Of 12 plates, 6 are kept and 6 are to
   sell. One breaks. Correcting it to 11 puts all 11 in the queue, and so takes the 6 off the Sell
   sheet. The form does warn of it.
4. **Should accessories that serve each other come back when their camera goes?** Two kept ones each
   serve the Camera and the other. Its card names both. After a plain Sell, neither is asked about,
   and the page says "That was the last one".
5. **Should an accessory be marked when what it serves is boxed?** With the Camera boxed and its
   Lenses to sell, the Sell sheet has no mark. It has one only if the Camera is kept.

### What was tried

The built site was driven in Chromium, at widths from 360 to 1,920 px.

- **Rules.** 183 generated moves, with pins, sets and loops of accessories, got about 1,100 clicks.
  The headline, totals, suggestions, set warnings and what each click let go all agreed with a
  separate model.
- **Doing it twice.** Double clicks and taps, including where "Undo that" comes under the pointer; a
  held Enter; and the verdict keys behind the menu and dialogs.
- **Saved work.** Two tabs, with one frozen or brought back by Back; full storage; a killed browser;
  an unreadable move; and replacing the move and then Undo. Backups were cut short, and given a
  byte-order mark or a repeated key.
- **Entries and lists.** "1,200", "1,5" and "0.5" as numbers, markup and emoji in a name, searching
  and sorting the table, and printing, in dark mode too.
- **Size.** With many sets and pins, a verdict took 0.3 s for 300 items and 0.8 s for 1,000. For
  5,000 items in 1,250 sets it took 14 s, which is more than a household would list.

## 2027-01-08, a second look, of a6a3e1d

One more bug, which shows in the example on a first visit. The code is as the first review found it,
so that one's bug and questions still stand.

### Bug: the form for pins misses or understates what a pin pushes out

**Input.** On a first visit, go to Storage, click "1 × Skis", and click "All" beside the Bookcase.

**Right answer.** A warning that it pushes out 90 L: 12 College textbooks and 54 Paperbacks that
have a place now, and won't. README.md says that the form "says what would have no place or be
pushed out".

**What it did.** It says only "1 pinned, 0 unpinned." After Save, "No place yet" has "12 × College
textbooks", which it didn't before, and the Paperbacks there have gone from 64 to 118. Two Boxes of
decorations did gain a place in the Hall cupboard, and the form doesn't say that either.

It can also give a wrong figure. In the untouched example, pin 1 of the Spare duvets to the
Bookcase. It says "That pushes out 4 L of other things", and 60 L lose their place: 2 textbooks and
54 paperbacks. Both pins take a thing out of storage that's overfull, which is the usual reason to
pin. Nothing is lost, and Undo takes the pin back.

### For the owner to decide

Each was seen. They're numbered on from the first review's.

6. **Should set names that look alike be one set?** Cups are kept in "Tea things". Add a Pot to a
   set of that name, typed with two spaces between the words. Belongings shows both as "Part of Tea
   things", but selling the Pot gets no warning, and no set comes up. A curly apostrophe for a
   straight one makes two sets too, though there the form does suggest the first spelling.
7. **Should mending a set warn that it takes back a promise?** Of one set, 4 Cups are to give, and
   4 Plates are then sold. "Sell all" moves the cups to the Sell sheet without asking. The card does
   list them, and README.md allows it, but "Sell with accessories" may never do so.
8. **Should "Still in the queue" list a kept accessory that has come back?** Keep 3 Lenses, and sell
   their Camera. Decide asks about all 3, and README.md calls them in the queue. But the totals say
   "0 undecided", and that sheet says "There's nothing here yet." The Keep sheet has them.
9. **Should "Keep all" count as an accessory's answer?** Two lenses make a set. Sell their camera,
   keep one lens, sell the other, and click "Keep all". The second comes straight back with
   "Consider letting this go too". README.md says that "changing an accessory's own verdict counts
   as its answer", though its proved list names only the card and a split.
10. **Should a move that began as the example stop being called one?** Remove its 30 items and add
    your own. "This is an example move" stays, through a reload too, and its only button clears the
    move, after asking.
11. **Should two things with one name be told apart?** Using the "Bookcase" preset twice gives an
    Unpacking sheet with two headings that are the same. Two items called "Camera" look the same
    under "An accessory for".
12. **Should a set's capitals be correctable?** With two pieces in "grandma's china", changing it to
    "Grandma's China" on one and saving changes nothing, and doesn't say so.
13. **Should a new space take its unit from another tab?** Open "Add storage" and pick "Bookcase",
    of 76 × 26 × 180 cm. In another tab, add a closet in inches. The bookcase turns to inches, and
    from 355 L to 5,828 L. Save is then refused with "This changed while you were editing".

### What was tried

The built site was driven in Chromium, on what the first review doesn't list. Nothing else was found.

- **Forms.** What the form for pins foretells, against what Save then does, for 18 pins in the
  example. Adding several things in a row, at full speed and through an input method. Enter, Tab and
  Escape in the suggestion lists. "All" and "Rest" over a bad number. Back after an entry that was
  made only by clicking. Numbers in German, French and Arabic settings.
- **Keys and taps.** The verdict keys with Ctrl, Alt, Shift, capitals and a Russian layout, where
  they do nothing though Ctrl+Z works. Ctrl+Z in a form, Enter held on Remove, and a double tap on
  "Start afresh" where "Replace" comes under the finger.
- **The table.** Filters, editing a row out of one, and removing the last row of the last page.
- **Saved work.** Storage blocked by the browser, which gets a warning. A dismissed warning after a
  restart, and Undo while a second tab opens and closes. A backup of odd names, and files with odd
  or mismatched ids, huge pins, or another encoding.
- **Where it runs.** In a subfolder, at 320 px, on a phone held sideways, and printing 150 items.
- **Size.** With 1,000 items and 30 spaces, the form for pins opens in 0.5 s, and a key in it or in
  the form for belongings takes about 0.1 s.

Not tried: any other browser, or a real phone's Back gesture while a form is open.
