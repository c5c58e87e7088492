// Each of these reads one part of the page, and expects it to say what the plain model does.
import test_tabs { BrowserTab, css }
import ./model { Fate, Move, Thing, fate_for }
import ./rules/spaces { Kind }
import ./rules/tally { Verdict }
import ./visits { storage_shown, unpacking_shown }

pub fn expect_true_words_on_fitting(tab: BrowserTab, move: Move) {
  excess = Kind.all.sum(kind => max(-move.free_liters(kind), 0))
  left_over = move.lines(none)
  short_of_room = move.short_kinds()
  short = Kind.all.filter(kind => {
    move.free_liters(kind) < 0
      or move.things.any(thing => thing.kind == kind and move.is_too_big(thing))
      or short_of_room.has(kind)
  })

  headline = if move.things.is_empty() {
    "An empty home"
  } else if excess > 0 {
    "{excess} L too much"
  } else if move.things.any(thing => move.is_too_big(thing)) {
    "Something is too big"
  } else if not left_over.is_empty() {
    "Some things have no place"
  } else {
    "Everything fits"
  }

  expect tab.texts(css(".outlook h2")) == [headline]
  if headline == "Some things have no place" {
    expect tab.texts(css(".outlook p")).map(line => line.replace(" and ", ", "))
      == [left_over.map(((name, number, _)) => "{number} × {name}").join(", ")]
  }

  expect tab.is_visible("There's room for all that you haven't let go.")
    == (headline == "Everything fits")
  expect tab.texts(css("figcaption small")) == Kind.all.map(kind => {
    free = move.free_liters(kind)
    if free < 0 { "{-free} L over" } else { "{free} L free" }
  })

  expect tab.texts(css(".cabinet.over .kind"))
    == Kind.all.filter(kind => move.free_liters(kind) < 0).map(kind => "{kind.label}")

  expect tab.texts(css(".cabinet:has(.ornament) .kind"))
    == Kind.all
      .filter(kind => move.cupboards.any(cupboard => cupboard.kind == kind) and not short.has(kind))
      .map(kind => "{kind.label}")

  is_finished = tab.is_visible(css(".finished"))
  expect tab.is_visible("All that you're bringing has a place in the new home.")
    == (is_finished and headline == "Everything fits")
  expect tab.texts(css(".finished button:not(.ghost)"))
    == short.filter(_ => is_finished).map(kind => "Go through {kind.label} again")
}

pub fn expect_true_forecast(tab: BrowserTab, move: Move, thing: Thing) {
  kind = move.fullest_kind(thing)
  free = move.after_card(thing.name, :sold).free_liters(kind)
  outcome = if free < 0 { "still be {-free} L over" } else { "have {free} L free" }
  expect tab.is_visible("Without this, {kind.label} would {outcome}.")
}

// `notes` gives whatever else is said on a thing's line.
fn lines_for(move: Move, cupboard: Int?, notes: fn(Thing) -> List<Text>) -> List<Text> {
  var words = List<Text>()
  for (name, number, pinned) in move.lines(cupboard) {
    words.push("{number} × {name}")
    if pinned > 0 { words.push("{pinned} pinned") }
    words += notes(move.thing(name))
  }

  words
}

pub fn expect_true_storage(tab: BrowserTab, move: Move) {
  var words = lines_for(move, none, _ => [])
  if not words.is_empty() { words.insert(0, "No place yet") }
  for at, cupboard in move.cupboards {
    used = move.lines(at).sum(((name, number, _)) => number * move.thing(name).liters)
    words += ["{at}", "{used} of {cupboard.liters} L"]
    words += lines_for(move, at, _ => [])
  }

  expect storage_shown(tab) == words
}

pub fn expect_true_unpacking(tab: BrowserTab, move: Move) {
  var words = List<Text>()
  for cupboard in List.filled_by(move.cupboards.size, at => some(Int(at))) + [none] {
    lines = lines_for(move, cupboard, thing => {
      if thing.fates.has(:boxed) or move.in_question(thing) > 0 { ["Not all decided"] } else { [] }
    })

    if lines.is_empty() { continue }
    words.push(if cupboard is some(at) { "{at}" } else { "No place yet" })
    words += lines
  }

  expect unpacking_shown(tab) == words
}

fn badges(move: Move, thing: Thing) -> List<Text> {
  kept = thing.serves.filter(name => move.thing(name).fates.has(:kept))
  var shown = List<Text>()
  if thing.coming() == 0 and not kept.is_empty() {
    shown.push("You're keeping {kept.join(" and ")}")
  }

  if move.is_stranded(thing) { shown.push("Nothing left to serve") }
  if thing.is_in_set and move.is_set_broken() { shown.push("Set split up") }
  shown
}

pub fn expect_true_table(tab: BrowserTab, move: Move) {
  rows = move.things.sorted_by(thing => thing.name)
  expect tab.texts(css("tbody :is(strong, .badge)"))
    == rows.flat_map(thing => [thing.name] + badges(move, thing))
}

table sheet_for(fate: Fate) -> Str {
  :waiting => "queue"
  :kept    => "keep"
  :boxed   => "box"
  :sold    => "sell"
  :given   => "give"
}

pub fn expect_true_lists(tab: BrowserTab, move: Move) {
  for fate in Fate.all {
    var lines = List<Text>()
    for thing in move.things.sorted_by(thing => Int(thing.kind)) {
      if not thing.fates.has(fate) { continue }
      lines.push("{thing.number(fate)} × {thing.name}")

      // If some of it is staying, its badges are on those lines only.
      if thing.coming() == 0 or fate is not (:sold | :given) { lines += badges(move, thing) }
    }

    expect tab.texts(css(".paper[data-verdict={sheet_for(fate)}] :is(.what, .badge)")) == lines
  }
}

fn expect_true_offer(tab: BrowserTab, move: Move, thing: Thing) {
  along = move.going_along(thing.name)
  if along.is_empty() {
    expect not tab.screen().contains("go along") and not tab.screen().contains("with accessories")
    return
  }

  expect tab.texts(css(".together p")).map(line => line.replace(" and ", ", "))
    == ["{along.join(", ")} could go along with it."]
  for verdict in [Verdict.sell, :give] {
    expect tab.is_visible(css(".together [data-verdict={verdict.name}] small"))
      == (move.after_together(thing.name, along, fate_for(verdict)).is_set_broken()
        and not move.is_set_broken())
  }
}

pub fn expect_true_card(tab: BrowserTab, move: Move) {
  queued = move.things.filter(thing => move.in_question(thing) > 0)
  expect tab.is_visible(css(".broken-set")) == move.is_held_up()
  expect tab.is_visible(css(".finished")) == (queued.is_empty() and not move.is_held_up())
  if queued.is_empty() or move.is_held_up() { return }

  thing = move.thing(tab.texts(css("h1"))[0])
  expect queued.has(thing)
  expect tab.has_text(css(".verdict-card .eyebrow"), "{move.fullest_kind(thing).label} · ")
  expect tab.is_visible(css(".suggestion")) == move.is_stranded(thing)
  if thing.serves.is_empty() { expect_true_forecast(tab, move, thing) }
  for verdict in Verdict.all {
    expect tab.is_visible(css(".verdicts [data-verdict={verdict.name}] small"))
      == (move.after_card(thing.name, fate_for(verdict)).is_set_broken()
        and not move.is_set_broken())
  }

  expect_true_offer(tab, move, thing)
}

pub fn expect_true_totals(tab: BrowserTab, move: Move) {
  fates = move.things.flat_map(thing => thing.fates)
  expect tab.texts(css(".totals strong"))
    == [
      fates.count(fate => fate == :kept),
      fates.count(fate => fate == :sold),
      fates.count(fate => fate == :given),
      fates.count(fate => fate is (:waiting | :boxed)),
      fates.size,
    ].map(number => "{number}")
}
