// Each of these reads one part of the page, and expects it to say what the plain model does.
import test_tabs { BrowserTab, css }
import ./model { Fate, Move, PlainItem, fate_for }
import ./rules/spaces { Kind }
import ./rules/tally { Verdict }
import ./visits { storage_shown, unpacking_shown }

pub fn expect_true_words_on_fitting(tab: BrowserTab, move: Move) {
  excess = Kind.all.sum(kind => max(-move.free_liters(kind), 0))
  left_over = move.lines(none)
  short_of_room = move.short_kinds()
  short = Kind.all.filter(kind => {
    move.free_liters(kind) < 0
      or move.items.any(item => item.kind == kind and move.is_too_big(item))
      or short_of_room.has(kind)
  })

  headline = if move.items.is_empty() {
    "An empty home"
  } else if excess > 0 {
    "{excess} L too much"
  } else if move.items.any(item => move.is_too_big(item)) {
    "Something is too big"
  } else if not left_over.is_empty() {
    "Some things have no place"
  } else {
    "Everything fits"
  }

  expect tab.texts(css(".outlook h2")) == [headline]
  if headline == "Some things have no place" {
    expect tab.texts(css(".outlook p")).map(line => line.replace(" and ", ", "))
      == [left_over.map(((name, number, _)) => "{number} × {name}").join(", ")]
  }

  expect tab.is_visible("There's room for all that you haven't let go.")
    == (headline == "Everything fits")
  expect tab.texts(css("figcaption small")) == Kind.all.map(kind => {
    free = move.free_liters(kind)
    if free < 0 { "{-free} L over" } else { "{free} L free" }
  })

  expect tab.texts(css(".cabinet.over .kind"))
    == Kind.all.filter(kind => move.free_liters(kind) < 0).map(kind => "{kind.label}")

  expect tab.texts(css(".cabinet:has(.ornament) .kind"))
    == Kind.all
      .filter(kind => move.cupboards.any(cupboard => cupboard.kind == kind) and not short.has(kind))
      .map(kind => "{kind.label}")

  is_finished = tab.is_visible(css(".finished"))
  expect tab.is_visible("All that you're bringing has a place in the new home.")
    == (is_finished and headline == "Everything fits")
  expect tab.texts(css(".finished button:not(.ghost)"))
    == short.filter(_ => is_finished).map(kind => "Go through {kind.label} again")
}

pub fn expect_true_forecast(tab: BrowserTab, move: Move, item: PlainItem) {
  kind = move.fullest_kind(item)
  free = move.after_card(item.name, :sold).free_liters(kind)
  outcome = if free < 0 { "still be {-free} L over" } else { "have {free} L free" }
  expect tab.is_visible("Without this, {kind.label} would {outcome}.")
}

// `notes` gives whatever else is said on an item's line.
fn lines_for(move: Move, cupboard: Int?, notes: fn(PlainItem) -> List<Text>) -> List<Text> {
  var words = List<Text>()
  for (name, number, pinned) in move.lines(cupboard) {
    words.push("{number} × {name}")
    if pinned > 0 { words.push("{pinned} pinned") }
    words += notes(move.item(name))
  }

  words
}

pub fn expect_true_storage(tab: BrowserTab, move: Move) {
  var words = lines_for(move, none, _ => [])
  if not words.is_empty() { words.insert(0, "No place yet") }
  for at, cupboard in move.cupboards {
    used = move.lines(at).sum(((name, number, _)) => number * move.item(name).liters)
    words += ["{at}", "{used} of {cupboard.liters} L"]
    words += lines_for(move, at, _ => [])
  }

  expect storage_shown(tab) == words
}

pub fn expect_true_unpacking(tab: BrowserTab, move: Move) {
  var words = List<Text>()
  for cupboard in List.filled_by(move.cupboards.size, at => some(Int(at))) + [none] {
    lines = lines_for(move, cupboard, item => {
      if item.fates.has(:boxed) or move.in_question(item) > 0 { ["Not all decided"] } else { [] }
    })

    if lines.is_empty() { continue }
    words.push(if cupboard is some(at) { "{at}" } else { "No place yet" })
    words += lines
  }

  expect unpacking_shown(tab) == words
}

fn badges(move: Move, item: PlainItem) -> List<Text> {
  kept = item.serves.filter(name => move.item(name).fates.has(:kept))
  var shown = List<Text>()
  if item.coming() == 0 and not kept.is_empty() {
    shown.push("You're keeping {kept.join(" and ")}")
  }

  if move.is_stranded(item) { shown.push("Nothing left to serve") }
  if item.is_in_set and move.is_set_broken() { shown.push("Set split up") }
  shown
}

pub fn expect_true_table(tab: BrowserTab, move: Move) {
  rows = move.items.sorted_by(item => item.name)
  expect tab.texts(css("tbody :is(strong, .badge)"))
    == rows.flat_map(item => [item.name] + badges(move, item))
}

table sheet_for(fate: Fate) -> Str {
  :waiting => "queue"
  :kept    => "keep"
  :boxed   => "box"
  :sold    => "sell"
  :given   => "give"
}

pub fn expect_true_lists(tab: BrowserTab, move: Move) {
  for fate in Fate.all {
    var lines = List<Text>()
    for item in move.items.sorted_by(item => Int(item.kind)) {
      if not item.fates.has(fate) { continue }
      lines.push("{item.number(fate)} × {item.name}")

      // If some of it is staying, its badges are on those lines only.
      if item.coming() == 0 or fate is not (:sold | :given) { lines += badges(move, item) }
    }

    expect tab.texts(css(".paper[data-verdict={sheet_for(fate)}] :is(.what, .badge)")) == lines
  }
}

fn expect_true_offer(tab: BrowserTab, move: Move, item: PlainItem) {
  along = move.going_along(item.name)
  if along.is_empty() {
    expect not tab.screen().contains("go along") and not tab.screen().contains("with accessories")
    return
  }

  expect tab.texts(css(".together p")).map(line => line.replace(" and ", ", "))
    == ["{along.join(", ")} could go along with it."]
  for verdict in [Verdict.sell, :give] {
    expect tab.is_visible(css(".together [data-verdict={verdict.name}] small"))
      == (move.after_together(item.name, along, fate_for(verdict)).is_set_broken()
        and not move.is_set_broken())
  }
}

pub fn expect_true_card(tab: BrowserTab, move: Move) {
  queued = move.items.filter(item => move.in_question(item) > 0)
  expect tab.is_visible(css(".broken-set")) == move.is_held_up()
  expect tab.is_visible(css(".finished")) == (queued.is_empty() and not move.is_held_up())
  if queued.is_empty() or move.is_held_up() { return }

  item = move.item(tab.texts(css("h1"))[0])
  expect queued.has(item)
  expect tab.has_text(css(".verdict-card .eyebrow"), "{move.fullest_kind(item).label} · ")
  expect tab.is_visible(css(".suggestion")) == move.is_stranded(item)
  if item.serves.is_empty() { expect_true_forecast(tab, move, item) }
  for verdict in Verdict.all {
    expect tab.is_visible(css(".verdicts [data-verdict={verdict.name}] small"))
      == (move.after_card(item.name, fate_for(verdict)).is_set_broken()
        and not move.is_set_broken())
  }

  expect_true_offer(tab, move, item)
}

pub fn expect_true_totals(tab: BrowserTab, move: Move) {
  fates = move.items.flat_map(item => item.fates)
  expect tab.texts(css(".totals strong"))
    == [
      fates.count(fate => fate == :kept),
      fates.count(fate => fate == :sold),
      fates.count(fate => fate == :given),
      fates.count(fate => fate is (:waiting | :boxed)),
      fates.size,
    ].map(number => "{number}")
}
