// The brief's rules are about what the page says, which no claim can cover. So these tests read
// each place where it speaks of them, and compare that with the plain model.
import test_tabs { BrowserTab, css }
import ./model { Cupboard, Fate, Move, Thing }
import ./rules/spaces { Kind, Length }
import ./visits { open_with, show }

with test_tabs

fn expect_true_words_on_fitting(tab: BrowserTab, move: Move) {
  excess = Kind.all.sum(kind => max(-move.free_liters(kind), 0))
  short = Kind.all.filter(kind => {
    move.free_liters(kind) < 0
      or move.things.any(thing => thing.kind == kind and move.is_too_big(thing))
  })

  headline = if move.things.is_empty() {
    "An empty home"
  } else if excess > 0 {
    "{excess} L too much"
  } else if short.is_empty() {
    "Everything fits"
  } else {
    "Something is too big"
  }

  expect tab.texts(css(".outlook h2")) == [headline]
  expect tab.is_visible("There's room for all that you haven't let go.")
    == (headline == "Everything fits")
  expect tab.texts(css("figcaption small")) == Kind.all.map(kind => {
    free = move.free_liters(kind)
    if free < 0 { "{-free} L over" } else { "{free} L free" }
  })

  expect tab.texts(css(".cabinet.over .kind"))
    == Kind.all.filter(kind => move.free_liters(kind) < 0).map(kind => "{kind.label}")

  is_finished = tab.is_visible(css(".finished"))
  expect tab.is_visible("All that you're bringing has a place in the new home.")
    == (is_finished and headline == "Everything fits")
  expect tab.texts(css(".finished button:not(.ghost)"))
    == short.filter(_ => is_finished).map(kind => "Go through {kind.label} again")
}

fn expect_true_forecast(tab: BrowserTab, move: Move, thing: Thing) {
  free = move.free_liters(thing.kind) + thing.number(:waiting) * thing.liters
  outcome = if free < 0 { "still be {-free} L over" } else { "have {free} L free" }
  expect tab.is_visible("Without this, {thing.kind.label} would {outcome}.")
}

// These are just under, at and just over what one or two vases need, in one space or several.
const cupboard_sizes: List<List<Length>> = [[], [2], [3], [4], [5], [6], [7], [2, 2, 2], [3, 3]]

test "all that's said of fitting is true on each side of the limit, for every kind and fate" {
  set_time_limit(120s)
  kind = Kind.all[each(0..Kind.all.size)]
  tab = open_with(Move { things: [] }.plan())
  expect_true_words_on_fitting(tab, Move { things: [] })

  // The room to spare in the other kinds of storage mustn't help.
  others =
    Kind.all.filter(other => other != kind).map(other => Cupboard { kind: other, liters: 99 })
  for sizes in cupboard_sizes {
    for fate in Fate.all {
      vases = Thing { name: "Vases", fates: [:kept, fate], kind, liters: 3 }
      move = Move {
        things: [vases],
        cupboards: others + sizes.map(liters => Cupboard { kind, liters }),
      }

      show(tab, move.plan())
      expect_true_words_on_fitting(tab, move)
      expect tab.is_visible(css(".finished")) == (fate != :waiting)
      if fate == :waiting { expect_true_forecast(tab, move, vases) }
    }
  }
}
