// The brief's rules are about what the page says, which no claim can cover. So these tests read
// each place where it speaks of them, and compare that with the plain model. checks.tests does the
// reading, and sketches.tests makes the generated moves.
import test_tabs { BrowserTab, css, open_tab }
import ./checks {
  expect_true_card, expect_true_forecast, expect_true_lists, expect_true_storage, expect_true_table,
  expect_true_totals, expect_true_unpacking, expect_true_words_on_fitting,
}
import ./model { Cupboard, Fate, Move, PlainItem, fate_for }
import ./rules/spaces { Kind, Length }
import ./rules/tally { Verdict }
import ./sketches { Few, Lot, Name, Position, Sketch, sketched, tight_move, with_pins }
import ./visits { open_with, show }

with test_tabs

// These are just under, at and just over what one or two vases need, in one space or several.
const cupboard_sizes: List<List<Length>> = [[], [2], [3], [4], [5], [6], [7], [2, 2, 2], [3, 3]]

// Presses a button on whichever card is showing, and returns the move as it should then be.
fn answer(tab: BrowserTab, move: Move, verdict: Verdict) -> Move {
  if move.is_held_up() and verdict == :box {
    tab.click("Split it anyway")
    return Move { ..move, is_split_accepted: true }
  }

  if move.is_held_up() {
    tab.click(css(".mends [data-verdict={verdict.name}]"))
    return move.after_mending(fate_for(verdict))
  }

  if tab.texts(css(".verdict-card h1")) is [name] {
    tab.click(css(".verdicts [data-verdict={verdict.name}]"))
    return move.after_card(name, fate_for(verdict))
  }

  if Kind.all.first_where(kind => tab.is_visible("Go through {kind.label} again")) is some(kind) {
    tab.click("Go through {kind.label} again")
    return move.after(
      :waiting,
      (item, had) => move.counts_in(item, kind) and had is (:kept | :boxed),
    )
  }

  if move.items.any(item => item.fates.has(:boxed)) { tab.click("Open the boxes") }
  move.after(:waiting, (_, had) => had == :boxed)
}

// Presses one of the two buttons that take accessories along, or else answers as usual.
fn answer_together(tab: BrowserTab, move: Move, verdict: Verdict) -> Move {
  button = css(".together [data-verdict={verdict.name}]")
  if not tab.is_visible(button) { return answer(tab, move, verdict) }
  name = tab.texts(css("h1"))[0]
  along = move.going_along(name)
  tab.click(button)
  expect tab.texts(css(".news [role=status]")).map(line => line.replace(" and ", ", "))
    == ["{name}, {along.join(", ")}: {verdict.outcome}."]
  move.after_together(name, along, fate_for(verdict))
}

test "all that's said of fitting is true on each side of the limit, for every kind and fate" {
  set_time_limit(120s)
  kind = Kind.all[each(0..Kind.all.size)]
  tab = open_with(Move { items: [] }.plan())
  expect_true_words_on_fitting(tab, Move { items: [] })

  // The room to spare in the other kinds of storage mustn't help.
  others =
    Kind.all.filter(other => other != kind).map(other => Cupboard { kind: other, liters: 99 })
  for sizes in cupboard_sizes {
    for fate in Fate.all {
      vases = PlainItem { name: "Vases", fates: [:kept, fate], kind, liters: 3 }
      move = Move {
        items: [vases],
        cupboards: others + sizes.map(liters => Cupboard { kind, liters }),
      }

      show(tab, move.plan())
      expect_true_words_on_fitting(tab, move)
      expect tab.is_visible(css(".finished")) == (fate != :waiting)
      if fate == :waiting { expect_true_forecast(tab, move, vases) }
    }
  }
}

test "when there are only just enough liters, the page says what the model's packing leaves over" (
  lots: [Lot; 5],
  spares: [Few; 3],
) {
  set_time_limit(120s)
  move = tight_move(lots, spares)
  tab = open_tab("/")
  for stage in [move, move.after(:kept, (_, had) => had == :waiting)] {
    show(tab, stage.plan())
    expect_true_words_on_fitting(tab, stage)
  }
}

test "the lists have each thing once, whatever its kind and fate" {
  fates: List<Fate> = Fate.all.flat_map(fate => List.filled(Int(fate) + 1, fate))
  move = Move { items: Kind.all.map(kind => PlainItem { name: kind.name, fates, kind }) }
  expect_true_lists(open_with(move.plan(), "/?step=lists"), move)
}

test "the card, the table and the lists suggest removal just when all that's served is going" {
  set_time_limit(120s)
  card = open_with(Move { items: [] }.plan())
  (belongings, lists) = (open_tab("/?step=belongings"), open_tab("/?step=lists"))

  // They're the bulkiest, so they're on the card whenever they're in the queue.
  tripods = PlainItem {
    name: "Tripods",
    fates: [:given, Fate.all[each(0..Fate.all.size)]],
    liters: 9,
    serves: ["Cameras", "Telescope"],
  }

  for camera in Fate.all {
    for telescope in Fate.all {
      move = Move {
        items: [
          PlainItem { name: "Cameras", fates: [:sold, camera] },
          PlainItem { name: "Telescope", fates: [telescope] },
          tripods,
        ],
      }

      show(card, move.plan())
      is_stranded = move.is_stranded(tripods)
      expect card.is_visible(css("h1", text: "Tripods"))
        == (is_stranded or tripods.fates.has(:waiting))
      expect card.is_visible(css(".suggestion")) == is_stranded
      expect card.screen().contains("Consider letting this go") == is_stranded
      expect card.screen().contains("everything it serves: Cameras and Telescope.") == is_stranded
      expect_true_table(belongings, move)
      expect_true_lists(lists, move)
    }
  }
}

test "whatever is listed, pinned and answered, the page agrees with the model" (
  sketches: [Sketch; 4],
  sizes: [Few; 3],
  pins: [(Name, Position); 5]?,
  answers: [Verdict; 8],
) {
  set_time_limit(120s)
  var move = sketched(sketches, sizes)
  if pins is some(chosen) { move = with_pins(move, chosen) }
  tab = open_tab("/")
  show(tab, move.plan())
  for verdict in answers {
    expect_true_card(tab, move)
    expect_true_words_on_fitting(tab, move)
    move = answer(tab, move, verdict)
    expect_true_totals(tab, move)
  }

  tab.click("Lists")
  expect_true_lists(tab, move)
  expect_true_unpacking(tab, move)
  tab.click("Storage")
  expect_true_storage(tab, move)
}

test "the form for pins gives just the liters of other things that Save leaves without a place" (
  sketches: [Sketch; 4],
  sizes: [Few; 3],
  pins: [(Name, Position); 2]?,
  chosen: Name,
  wanted: [Position; 3],
) {
  set_time_limit(120s)
  var move = sketched(sketches, sizes)
  if pins is some(earlier) { move = with_pins(move, earlier) }
  if move.item(chosen.name).coming() == 0 { return }
  tab = open_tab("/?step=belongings")
  show(tab, move.plan())
  tab.click("Pin {chosen.name}")
  for at in 0..move.cupboards.size { tab.type("Pinned to {at}", "") }

  var next = copy move
  next.items[Int(chosen)].pins.clear()
  for at in wanted {
    next = with_pins(next, [(chosen, at)])
    tab.type("Pinned to {at}", "{next.item(chosen.name).pins.count(other => other == at)}")
    liters = move.pushed_out(chosen.name, next)
    remainder = tab.texts(css(".remainder"))[0]
    (_, warning) = remainder.cut_text(" That pushes out ")
    expect if liters > 0 { warning == "{liters} L of other things." } else { warning is none }
  }

  for target in ["Save", "Storage"] { tab.click(target) }
  expect_true_storage(tab, next)
}

test "whatever goes together with its accessories, the page agrees with the model" (
  sketches: [Sketch; 4],
  pins: [(Name, Position); 3],
  answers: [Verdict; 5],
) {
  set_time_limit(120s)
  var move = with_pins(sketched(sketches, [3, 3, 3]), pins)
  tab = open_tab("/")
  show(tab, move.plan())
  for verdict in answers {
    expect_true_card(tab, move)
    move = answer_together(tab, move, verdict)
    expect_true_totals(tab, move)
  }

  expect_true_card(tab, move)
  tab.click("Lists")
  expect_true_lists(tab, move)
  expect_true_unpacking(tab, move)
}
