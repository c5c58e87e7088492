// The brief's rules are about what the page says, which no claim can cover. So these tests read
// each place where it speaks of them, and compare that with the plain model.
import test_tabs { BrowserTab, css, open_tab }
import ./model { Cupboard, Fate, Move, Thing }
import ./rules/spaces { Kind, Length }
import ./rules/tally { Parting, Verdict }
import ./visits { open_with, show, storage_shown, unpacking_shown }

with test_tabs

fn expect_true_words_on_fitting(tab: BrowserTab, move: Move) {
  excess = Kind.all.sum(kind => max(-move.free_liters(kind), 0))
  left_over = move.lines(none)
  short_of_room = move.short_kinds()
  short = Kind.all.filter(kind => {
    move.free_liters(kind) < 0
      or move.things.any(thing => thing.kind == kind and move.is_too_big(thing))
      or short_of_room.has(kind)
  })

  headline = if move.things.is_empty() {
    "An empty home"
  } else if excess > 0 {
    "{excess} L too much"
  } else if move.things.any(thing => move.is_too_big(thing)) {
    "Something is too big"
  } else if not left_over.is_empty() {
    "Some things have no place"
  } else {
    "Everything fits"
  }

  expect tab.texts(css(".outlook h2")) == [headline]
  if headline == "Some things have no place" {
    expect tab.texts(css(".outlook p")).map(line => line.replace(" and ", ", "))
      == [left_over.map(((name, number, _)) => "{number} × {name}").join(", ")]
  }

  expect tab.is_visible("There's room for all that you haven't let go.")
    == (headline == "Everything fits")
  expect tab.texts(css("figcaption small")) == Kind.all.map(kind => {
    free = move.free_liters(kind)
    if free < 0 { "{-free} L over" } else { "{free} L free" }
  })

  expect tab.texts(css(".cabinet.over .kind"))
    == Kind.all.filter(kind => move.free_liters(kind) < 0).map(kind => "{kind.label}")

  expect tab.texts(css(".cabinet:has(.ornament) .kind"))
    == Kind.all
      .filter(kind => move.cupboards.any(cupboard => cupboard.kind == kind) and not short.has(kind))
      .map(kind => "{kind.label}")

  is_finished = tab.is_visible(css(".finished"))
  expect tab.is_visible("All that you're bringing has a place in the new home.")
    == (is_finished and headline == "Everything fits")
  expect tab.texts(css(".finished button:not(.ghost)"))
    == short.filter(_ => is_finished).map(kind => "Go through {kind.label} again")
}

fn expect_true_forecast(tab: BrowserTab, move: Move, thing: Thing) {
  kind = move.fullest_kind(thing)
  free = move.after_card(thing.name, :sold).free_liters(kind)
  outcome = if free < 0 { "still be {-free} L over" } else { "have {free} L free" }
  expect tab.is_visible("Without this, {kind.label} would {outcome}.")
}

// `notes` gives whatever else is said on a thing's line.
fn lines_for(move: Move, cupboard: Int?, notes: fn(Thing) -> List<Text>) -> List<Text> {
  var words = List<Text>()
  for (name, number, pinned) in move.lines(cupboard) {
    words.push("{number} × {name}")
    if pinned > 0 { words.push("{pinned} pinned") }
    words += notes(move.thing(name))
  }

  words
}

fn expect_true_storage(tab: BrowserTab, move: Move) {
  var words = lines_for(move, none, _ => [])
  if not words.is_empty() { words.insert(0, "No place yet") }
  for at, cupboard in move.cupboards {
    used = move.lines(at).sum(((name, number, _)) => number * move.thing(name).liters)
    words += ["{at}", "{used} of {cupboard.liters} L"]
    words += lines_for(move, at, _ => [])
  }

  expect storage_shown(tab) == words
}

fn expect_true_unpacking(tab: BrowserTab, move: Move) {
  var words = List<Text>()
  for cupboard in List.filled_by(move.cupboards.size, at => some(Int(at))) + [none] {
    lines = lines_for(move, cupboard, thing => {
      if thing.fates.has(:boxed) or move.in_question(thing) > 0 { ["Not all decided"] } else { [] }
    })

    if lines.is_empty() { continue }
    words.push(if cupboard is some(at) { "{at}" } else { "No place yet" })
    words += lines
  }

  expect unpacking_shown(tab) == words
}

// These are just under, at and just over what one or two vases need, in one space or several.
const cupboard_sizes: List<List<Length>> = [[], [2], [3], [4], [5], [6], [7], [2, 2, 2], [3, 3]]

test "all that's said of fitting is true on each side of the limit, for every kind and fate" {
  set_time_limit(120s)
  kind = Kind.all[each(0..Kind.all.size)]
  tab = open_with(Move { things: [] }.plan())
  expect_true_words_on_fitting(tab, Move { things: [] })

  // The room to spare in the other kinds of storage mustn't help.
  others =
    Kind.all.filter(other => other != kind).map(other => Cupboard { kind: other, liters: 99 })
  for sizes in cupboard_sizes {
    for fate in Fate.all {
      vases = Thing { name: "Vases", fates: [:kept, fate], kind, liters: 3 }
      move = Move {
        things: [vases],
        cupboards: others + sizes.map(liters => Cupboard { kind, liters }),
      }

      show(tab, move.plan())
      expect_true_words_on_fitting(tab, move)
      expect tab.is_visible(css(".finished")) == (fate != :waiting)
      if fate == :waiting { expect_true_forecast(tab, move, vases) }
    }
  }
}

type Bulk = Int where 2 <= it <= 7
data Lot { fates: [Fate; 3], liters: Bulk, is_in_kitchen: Bool }

// Each kind's liters are shared among its cupboards with little to spare, so packing is what
// decides.
fn tight_move(lots: [Lot], spares: [Few]) -> Move {
  var move = Move {
    things: List.filled_by(lots.size, i => Thing {
      name: "Lot {i}",
      fates: lots[i].fates.list(),
      kind: if lots[i].is_in_kitchen { :kitchen } else { :shelves },
      liters: lots[i].liters,
    }),
  }

  for kind in [Kind.kitchen, :shelves] {
    share = -move.free_liters(kind) / spares.size
    for spare in spares {
      move.cupboards.push(Cupboard { kind, liters: share + spare })
    }
  }

  move
}

test "when there are only just enough liters, the page says what the model's packing leaves over" (
  lots: [Lot; 5],
  spares: [Few; 3],
) {
  set_time_limit(120s)
  move = tight_move(lots, spares)
  tab = open_tab("/")
  for stage in [move, move.after(:kept, (_, had) => had == :waiting)] {
    show(tab, stage.plan())
    expect_true_words_on_fitting(tab, stage)
  }
}

fn badges(move: Move, thing: Thing) -> List<Text> {
  kept = thing.serves.filter(name => move.thing(name).fates.has(:kept))
  var shown = List<Text>()
  if thing.coming() == 0 and not kept.is_empty() {
    shown.push("You're keeping {kept.join(" and ")}")
  }

  if move.is_stranded(thing) { shown.push("Nothing left to serve") }
  if thing.is_in_set and move.is_set_broken() { shown.push("Set split up") }
  shown
}

fn expect_true_table(tab: BrowserTab, move: Move) {
  rows = move.things.sorted_by(thing => thing.name)
  expect tab.texts(css("tbody :is(strong, .badge)"))
    == rows.flat_map(thing => [thing.name] + badges(move, thing))
}

table sheet_for(fate: Fate) -> Str {
  :waiting => "queue"
  :kept    => "keep"
  :boxed   => "box"
  :sold    => "sell"
  :given   => "give"
}

fn expect_true_lists(tab: BrowserTab, move: Move) {
  for fate in Fate.all {
    var lines = List<Text>()
    for thing in move.things.sorted_by(thing => Int(thing.kind)) {
      if not thing.fates.has(fate) { continue }
      lines.push("{thing.number(fate)} × {thing.name}")

      // If some of it is staying, its badges are on those lines only.
      if thing.coming() == 0 or fate is not (:sold | :given) { lines += badges(move, thing) }
    }

    expect tab.texts(css(".paper[data-verdict={sheet_for(fate)}] :is(.what, .badge)")) == lines
  }
}

test "the lists have each thing once, whatever its kind and fate" {
  fates: List<Fate> = Fate.all.flat_map(fate => List.filled(Int(fate) + 1, fate))
  move = Move { things: Kind.all.map(kind => Thing { name: kind.name, fates, kind }) }
  expect_true_lists(open_with(move.plan(), "/?step=lists"), move)
}

test "the card, the table and the lists suggest removal just when all that's served is going" {
  set_time_limit(120s)
  card = open_with(Move { things: [] }.plan())
  (belongings, lists) = (open_tab("/?step=belongings"), open_tab("/?step=lists"))

  // They're the bulkiest, so they're on the card whenever they're in the queue.
  tripods = Thing {
    name: "Tripods",
    fates: [:given, Fate.all[each(0..Fate.all.size)]],
    liters: 9,
    serves: ["Cameras", "Telescope"],
  }

  for camera in Fate.all {
    for telescope in Fate.all {
      move = Move {
        things: [
          Thing { name: "Cameras", fates: [:sold, camera] },
          Thing { name: "Telescope", fates: [telescope] },
          tripods,
        ],
      }

      show(card, move.plan())
      is_stranded = move.is_stranded(tripods)
      expect card.is_visible(css("h1", text: "Tripods"))
        == (is_stranded or tripods.fates.has(:waiting))
      expect card.is_visible(css(".suggestion")) == is_stranded
      expect card.screen().contains("Consider letting this go") == is_stranded
      expect card.screen().contains("everything it serves: Cameras and Telescope.") == is_stranded
      expect_true_table(belongings, move)
      expect_true_lists(lists, move)
    }
  }
}

table fate_for(verdict: Verdict) -> Fate {
  :keep => :kept
  :sell => :sold
  :give => :given
  :box  => :boxed
}

fn expect_true_card(tab: BrowserTab, move: Move) {
  queued = move.things.filter(thing => move.in_question(thing) > 0)
  expect tab.is_visible(css(".broken-set")) == move.is_held_up()
  expect tab.is_visible(css(".finished")) == (queued.is_empty() and not move.is_held_up())
  if queued.is_empty() or move.is_held_up() { return }

  thing = move.thing(tab.texts(css("h1"))[0])
  expect queued.has(thing)
  expect tab.has_text(css(".verdict-card .eyebrow"), "{move.fullest_kind(thing).label} · ")
  expect tab.is_visible(css(".suggestion")) == move.is_stranded(thing)
  if thing.serves.is_empty() { expect_true_forecast(tab, move, thing) }
  for verdict in Verdict.all {
    expect tab.is_visible(css(".verdicts [data-verdict={verdict.name}] small"))
      == (move.after_card(thing.name, fate_for(verdict)).is_set_broken()
        and not move.is_set_broken())
  }

  expect_true_offer(tab, move, thing)
}

fn expect_true_offer(tab: BrowserTab, move: Move, thing: Thing) {
  along = move.going_along(thing.name)
  if along.is_empty() {
    expect not tab.screen().contains("go along") and not tab.screen().contains("with accessories")
    return
  }

  expect tab.texts(css(".together p")).map(line => line.replace(" and ", ", "))
    == ["{along.join(", ")} could go along with it."]
  for verdict in [Verdict.sell, :give] {
    expect tab.is_visible(css(".together [data-verdict={verdict.name}] small"))
      == (move.after_together(thing.name, along, fate_for(verdict)).is_set_broken()
        and not move.is_set_broken())
  }
}

fn expect_true_totals(tab: BrowserTab, move: Move) {
  fates = move.things.flat_map(thing => thing.fates)
  expect tab.texts(css(".totals strong"))
    == [
      fates.count(fate => fate == :kept),
      fates.count(fate => fate == :sold),
      fates.count(fate => fate == :given),
      fates.count(fate => fate is (:waiting | :boxed)),
      fates.size,
    ].map(number => "{number}")
}

// There are few things and little room, so that things serve each other and loads are near limits.
type Name = a | b | c | d
type Few = Int where 1 <= it <= 3

data Sketch {
  owned: Few,
  liters: Few,
  first: Fate,
  is_in_kitchen: Bool,
  is_in_set: Bool,
  serves: [Name?; 2],
}

fn sketched(sketches: [Sketch; 4], sizes: [Few; 3]) -> Move {
  things = Name.all.map(name => {
    sketch = sketches[Int(name)]
    Thing {
      name: name.name,
      fates: [sketch.first] + List.filled(sketch.owned - 1, Fate.waiting),
      kind: if sketch.is_in_kitchen { :kitchen } else { :shelves },
      liters: sketch.liters,
      serves: Name.all
        .filter(other => other != name and sketch.serves.has(other))
        .map(other => "{other.name}"),
      is_in_set: sketch.is_in_set,
    }
  })

  Move {
    things,
    cupboards: [
      Cupboard { kind: :shelves, liters: sizes[0] * 2 },
      Cupboard { kind: :shelves, liters: sizes[1] * 2 },
      Cupboard { kind: :kitchen, liters: sizes[2] * 2 },
    ],
  }
}

// Presses a button on whichever card is showing, and returns the move as it should then be.
fn answer(tab: BrowserTab, move: Move, verdict: Verdict) -> Move {
  if move.is_held_up() and verdict == :box {
    tab.click("Split it anyway")
    return Move { ..move, is_split_accepted: true }
  }

  if move.is_held_up() {
    tab.click(css(".mends [data-verdict={verdict.name}]"))
    return move.after_mending(fate_for(verdict))
  }

  if tab.texts(css(".verdict-card h1")) is [name] {
    tab.click(css(".verdicts [data-verdict={verdict.name}]"))
    return move.after_card(name, fate_for(verdict))
  }

  if Kind.all.first_where(kind => tab.is_visible("Go through {kind.label} again")) is some(kind) {
    tab.click("Go through {kind.label} again")
    return move.after(
      :waiting,
      (thing, had) => move.counts_in(thing, kind) and had is (:kept | :boxed),
    )
  }

  if move.things.any(thing => thing.fates.has(:boxed)) { tab.click("Open the boxes") }
  move.after(:waiting, (_, had) => had == :boxed)
}

type Position = Int where 0 <= it <= 2

// Pins one more of a thing for each of these, so long as it has one that's coming.
fn with_pins(take move: Move, pins: [(Name, Position)]) -> Move {
  for (name, at) in pins {
    edit thing = move.things[Int(name)]
    if thing.pins.size < thing.coming() { thing.pins.push(at) }
  }

  move
}

test "whatever is listed, pinned and answered, the page agrees with the model" (
  sketches: [Sketch; 4],
  sizes: [Few; 3],
  pins: [(Name, Position); 5]?,
  answers: [Verdict; 8],
) {
  set_time_limit(120s)
  var move = sketched(sketches, sizes)
  if pins is some(chosen) { move = with_pins(move, chosen) }
  tab = open_tab("/")
  show(tab, move.plan())
  for verdict in answers {
    expect_true_card(tab, move)
    expect_true_words_on_fitting(tab, move)
    move = answer(tab, move, verdict)
    expect_true_totals(tab, move)
  }

  tab.click("Lists")
  expect_true_lists(tab, move)
  expect_true_unpacking(tab, move)
  tab.click("Storage")
  expect_true_storage(tab, move)
}

test "the form for pins gives just the liters of other things that Save leaves without a place" (
  sketches: [Sketch; 4],
  sizes: [Few; 3],
  pins: [(Name, Position); 2]?,
  chosen: Name,
  wanted: [Position; 3],
) {
  set_time_limit(120s)
  var move = sketched(sketches, sizes)
  if pins is some(earlier) { move = with_pins(move, earlier) }
  if move.thing(chosen.name).coming() == 0 { return }
  tab = open_tab("/?step=belongings")
  show(tab, move.plan())
  tab.click("Pin {chosen.name}")
  for at in 0..move.cupboards.size { tab.type("Pinned to {at}", "") }

  var next = copy move
  next.things[Int(chosen)].pins.clear()
  for at in wanted {
    next = with_pins(next, [(chosen, at)])
    tab.type("Pinned to {at}", "{next.thing(chosen.name).pins.count(other => other == at)}")
    liters = move.pushed_out(chosen.name, next)
    remainder = tab.texts(css(".remainder"))[0]
    (_, warning) = remainder.cut_text(" That pushes out ")
    expect if liters > 0 { warning == "{liters} L of other things." } else { warning is none }
  }

  for target in ["Save", "Storage"] { tab.click(target) }
  expect_true_storage(tab, next)
}

// Presses one of the two buttons that take accessories along, or else answers as usual.
fn answer_together(tab: BrowserTab, move: Move, verdict: Verdict) -> Move {
  button = css(".together [data-verdict={verdict.name}]")
  if not tab.is_visible(button) { return answer(tab, move, verdict) }
  name = tab.texts(css("h1"))[0]
  along = move.going_along(name)
  tab.click(button)
  expect tab.texts(css(".news [role=status]")).map(line => line.replace(" and ", ", "))
    == ["{name}, {along.join(", ")}: {verdict.outcome}."]
  move.after_together(name, along, fate_for(verdict))
}

test "whatever goes together with its accessories, the page agrees with the model" (
  sketches: [Sketch; 4],
  pins: [(Name, Position); 3],
  answers: [Verdict; 5],
) {
  set_time_limit(120s)
  var move = with_pins(sketched(sketches, [3, 3, 3]), pins)
  tab = open_tab("/")
  show(tab, move.plan())
  for verdict in answers {
    expect_true_card(tab, move)
    move = answer_together(tab, move, verdict)
    expect_true_totals(tab, move)
  }

  expect_true_card(tab, move)
  tab.click("Lists")
  expect_true_lists(tab, move)
  expect_true_unpacking(tab, move)
}

// Each of these serves the ones at its positions, in a chain, a fork or a circle, and is in the
// queue unless it has another fate.
type Link = Int where 0 <= it <= 5
data Linked { serves: (Link, Link?), fate: Fate? }

test "however things serve each other, the rules take along just what the model does" (
  links: [Linked; 6],
  verdict: Parting,
) {
  set_time_limit(120s)
  things = List.filled_by(links.size, at => {
    link = links[at]
    served = List
      .filled_by(links.size, other => Int(other))
      .filter(other => other != at and (link.serves.0 == other or link.serves.1 == other))
    Thing {
      name: "{at}",
      fates: [link.fate else Fate.waiting],
      serves: served.map(other => "{other}"),
    }
  })

  move = Move { things }
  plan = move.plan()
  for id, item in plan.items {
    if move.in_question(move.thing(id)) == 0 { continue }
    along = plan.going_along(item)
    expect along == move.going_along(id)
    var after = copy plan
    after.decide_together(id, along, verdict)
    expect after.items == move.after_together(id, along, fate_for(verdict)).plan().items
  }
}
