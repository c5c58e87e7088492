// The brief's rules are about what the page says, which no claim can cover. So these tests read
// each place where it speaks of them, and compare that with the plain model.
import test_tabs { BrowserTab, css, open_tab }
import ./model { Cupboard, Fate, Move, Thing }
import ./rules/spaces { Kind, Length }
import ./visits { open_with, show }

with test_tabs

fn expect_true_words_on_fitting(tab: BrowserTab, move: Move) {
  excess = Kind.all.sum(kind => max(-move.free_liters(kind), 0))
  short = Kind.all.filter(kind => {
    move.free_liters(kind) < 0
      or move.things.any(thing => thing.kind == kind and move.is_too_big(thing))
  })

  headline = if move.things.is_empty() {
    "An empty home"
  } else if excess > 0 {
    "{excess} L too much"
  } else if short.is_empty() {
    "Everything fits"
  } else {
    "Something is too big"
  }

  expect tab.texts(css(".outlook h2")) == [headline]
  expect tab.is_visible("There's room for all that you haven't let go.")
    == (headline == "Everything fits")
  expect tab.texts(css("figcaption small")) == Kind.all.map(kind => {
    free = move.free_liters(kind)
    if free < 0 { "{-free} L over" } else { "{free} L free" }
  })

  expect tab.texts(css(".cabinet.over .kind"))
    == Kind.all.filter(kind => move.free_liters(kind) < 0).map(kind => "{kind.label}")

  is_finished = tab.is_visible(css(".finished"))
  expect tab.is_visible("All that you're bringing has a place in the new home.")
    == (is_finished and headline == "Everything fits")
  expect tab.texts(css(".finished button:not(.ghost)"))
    == short.filter(_ => is_finished).map(kind => "Go through {kind.label} again")
}

fn expect_true_forecast(tab: BrowserTab, move: Move, thing: Thing) {
  free = move.free_liters(thing.kind) + thing.number(:waiting) * thing.liters
  outcome = if free < 0 { "still be {-free} L over" } else { "have {free} L free" }
  expect tab.is_visible("Without this, {thing.kind.label} would {outcome}.")
}

// These are just under, at and just over what one or two vases need, in one space or several.
const cupboard_sizes: List<List<Length>> = [[], [2], [3], [4], [5], [6], [7], [2, 2, 2], [3, 3]]

test "all that's said of fitting is true on each side of the limit, for every kind and fate" {
  set_time_limit(120s)
  kind = Kind.all[each(0..Kind.all.size)]
  tab = open_with(Move { things: [] }.plan())
  expect_true_words_on_fitting(tab, Move { things: [] })

  // The room to spare in the other kinds of storage mustn't help.
  others =
    Kind.all.filter(other => other != kind).map(other => Cupboard { kind: other, liters: 99 })
  for sizes in cupboard_sizes {
    for fate in Fate.all {
      vases = Thing { name: "Vases", fates: [:kept, fate], kind, liters: 3 }
      move = Move {
        things: [vases],
        cupboards: others + sizes.map(liters => Cupboard { kind, liters }),
      }

      show(tab, move.plan())
      expect_true_words_on_fitting(tab, move)
      expect tab.is_visible(css(".finished")) == (fate != :waiting)
      if fate == :waiting { expect_true_forecast(tab, move, vases) }
    }
  }
}

fn badges(move: Move, thing: Thing) -> List<Text> {
  kept = thing.serves.filter(name => move.thing(name).fates.has(:kept))
  var shown = List<Text>()
  if thing.coming() == 0 and not kept.is_empty() {
    shown.push("You're keeping {kept.join(" and ")}")
  }

  if move.is_stranded(thing) { shown.push("Nothing left to serve") }
  shown
}

fn expect_true_table(tab: BrowserTab, move: Move) {
  rows = move.things.sorted_by(thing => thing.name)
  expect tab.texts(css("tbody :is(strong, .badge)"))
    == rows.flat_map(thing => [thing.name] + badges(move, thing))
}

table sheet_for(fate: Fate) -> Str {
  :waiting => "queue"
  :kept    => "keep"
  :boxed   => "box"
  :sold    => "sell"
  :given   => "give"
}

fn expect_true_lists(tab: BrowserTab, move: Move) {
  for fate in Fate.all {
    var lines = List<Text>()
    for thing in move.things.sorted_by(thing => Int(thing.kind)) {
      if not thing.fates.has(fate) { continue }
      lines.push("{thing.number(fate)} × {thing.name}")

      // If some of it is staying, its badges are on those lines only.
      if thing.coming() == 0 or fate is not (:sold | :given) { lines += badges(move, thing) }
    }

    expect tab.texts(css(".paper[data-verdict={sheet_for(fate)}] :is(.what, .badge)")) == lines
  }
}

test "the card, the table and the lists suggest removal just when all that's served is going" {
  set_time_limit(120s)
  card = open_with(Move { things: [] }.plan())
  (belongings, lists) = (open_tab("/?step=belongings"), open_tab("/?step=lists"))

  // They're the bulkiest, so they're on the card whenever they're in the queue.
  tripods = Thing {
    name: "Tripods",
    fates: [:given, Fate.all[each(0..Fate.all.size)]],
    liters: 9,
    serves: ["Cameras", "Telescope"],
  }

  for camera in Fate.all {
    for telescope in Fate.all {
      move = Move {
        things: [
          Thing { name: "Cameras", fates: [:sold, camera] },
          Thing { name: "Telescope", fates: [telescope] },
          tripods,
        ],
      }

      show(card, move.plan())
      is_stranded = move.is_stranded(tripods)
      expect card.is_visible(css("h1", text: "Tripods"))
        == (is_stranded or tripods.fates.has(:waiting))
      expect card.is_visible(css(".suggestion")) == is_stranded
      expect card.screen().contains("Consider letting this go") == is_stranded
      expect_true_table(belongings, move)
      expect_true_lists(lists, move)
    }
  }
}
