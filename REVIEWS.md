# Reviews

## 2027-01-08, of 3c6a507

One bug, which takes a file that was edited by hand. None was found in ordinary use.

### Bug: things whose set name is blank in a backup are made into one nameless set

**Input.** Save this as a file, and choose it under "Open a backup":

    {"plan": {"spaces": [], "items": {
      "Plates": {"id": "Plates", "name": "Plates", "kind": "shelves", "liters": 1,
        "last_use": "this_year", "set": "",
        "tally": {"owned": 4, "shares": {"kept": 4}, "waiting": 0}},
      "Skis": {"id": "Skis", "name": "Skis", "kind": "shelves", "liters": 1,
        "last_use": "this_year", "set": "",
        "tally": {"owned": 1, "shares": {"sold": 1}, "waiting": 0}}}}}

Someone gets such a file by deleting the set's name from two things, to take them out of their sets.

**Right answer.** Neither is in a set, so nothing is broken. README.md says that a file is "read as
the form would save it, even if it was edited by hand", and the form saves a blank name as no set.
Opening "Edit Skis" and saving it unchanged does clear the warning.

**What it did.** Decide is held up by "That breaks up a set", with no name, listing the plates and
the skis. "Sell all" sells the four kept plates, and says "All of : to sell." The Keep and Sell
sheets mark both things "Part of" and "Set split up".

The same sentence is broken in two harmless ways. A thing whose name is only spaces gets a card with
no title, though the form refuses that name. A lens with `"serves": ["Camera", "Camera"]` says
"everything it serves: Camera and Camera."

### For the owner to decide

Each was seen, and README.md allows it.

1. **Should a camera take along part of a tripod that's staying?** A kept Tripod serves the Camera
   and a kept Telescope. A Head serves the Tripod, and a Plate serves the Head. Sell the Head and
   keep the Plate. The Camera's card then says "Plate could go along with it", and one click sells
   it, though its only tie to the camera is the tripod. Two rules meet here: the accessories of one
   that stays are left out, and those of one that has gone are still named.
2. **Should "Open a backup" ask before it replaces work?** Its dialog says that it will, but unlike
   "Start afresh" it doesn't ask again or suggest a backup. After the wrong file and a reload, the
   old move is gone for good.
3. **Should a small correction take back every verdict?** Of 12 plates, 6 are kept and 6 are to
   sell. One breaks. Correcting it to 11 puts all 11 in the queue, and so takes the 6 off the Sell
   sheet. The form does warn of it.
4. **Should accessories that serve each other come back when their camera goes?** Two kept ones each
   serve the Camera and the other. Its card names both. After a plain Sell, neither is asked about,
   and the page says "That was the last one".
5. **Should an accessory be marked when what it serves is boxed?** With the Camera boxed and its
   Lenses to sell, the Sell sheet has no mark. It has one only if the Camera is kept.

### What was tried

The built site was driven in Chromium, at widths from 360 to 1,920 px.

- **Rules.** 183 generated moves, with pins, sets and loops of accessories, got about 1,100 clicks.
  The headline, totals, suggestions, set warnings and what each click let go all agreed with a
  separate model.
- **Doing it twice.** Double clicks and taps, including where "Undo that" comes under the pointer; a
  held Enter; and the verdict keys behind the menu and dialogs.
- **Saved work.** Two tabs, with one frozen or brought back by Back; full storage; a killed browser;
  an unreadable move; and replacing the move and then Undo. Backups were cut short, and given a
  byte-order mark or a repeated key.
- **Entries and lists.** "1,200", "1,5" and "0.5" as numbers, markup and emoji in a name, searching
  and sorting the table, and printing, in dark mode too.
- **Size.** With many sets and pins, a verdict took 0.3 s for 300 items and 0.8 s for 1,000. For
  5,000 items in 1,250 sets it took 14 s, which is more than a household would list.
