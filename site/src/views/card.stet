// The card for the item at the front of the queue.
import icons { Icon }
import ../catalog
import ../commands
import ../move
import ../rules/accessories
import ../rules/items { Item }
import ../rules/queue { Entry }
import ../rules/sets
import ../rules/spaces { Kind }
import ../rules/tally { Parting, Verdict }
import ../wording { liters, names }
import ./verdict_button { VerdictButton }

pub view Card(entry: Entry, on.split, on.pin) {
  live item = entry.item
  live count = move.plan.in_question(@item).waiting

  <article class="panel stack verdict-card" data-kind={entry.gauge.kind}>
    <div aria-live="polite">
      <header key={@item.id}>
        <span class="emblem large"><Icon name={catalog.item_icon(@item)}/></span>
        <div>
          <p class="eyebrow">{why_now(entry)}</p>
          <h1>{@item.name}</h1>
        </div>
      </header>
    </div>
    <dl>
      <div>
        <dt>"How many"</dt>
        <dd>
          if @count < @item.tally.owned { "{@count} of {@item.tally.owned}" } else { "{@count}" }
        </dd>
      </div>
      <div><dt>"Room taken"</dt><dd>{liters(@count * @item.liters)}</dd></div>
      <div><dt>"Last used"</dt><dd>{@item.last_use.label}</dd></div>
    </dl>
    <Ties item={@item} kind={entry.gauge.kind}/>
    <Verdicts item={@item}/>
    // This comes after the four verdicts, so that it doesn't move them.
    <Together item={@item}/>
    <div class="more">
      if @item.tally.owned > 1 {
        <button class="ghost" on.click={on.split()}>
          <Icon name={icons.split}/>"Split them up"
        </button>
      }
      <button class="ghost" on.click={on.pin()}><Icon name={icons.pin}/>"Pin to a space"</button>
    </div>
  </article>
}

fn why_now(entry: Entry) -> Text {
  kind = entry.gauge.kind.label
  has_storage = move.plan.spaces.any(space => space.kind == entry.gauge.kind)
  match entry.reason {
    :serves_latest | :serves_earlier => "{kind} · an accessory"
    :set_begun => "{kind} · the rest of a set"
    :room if entry.gauge.percent() is some(percent) => "{kind} · {percent.with_commas()}% full"
    :room if has_storage => "{kind} · no space holds a liter"
    :room => "{kind} · no storage listed"
  }
}

// Says what the item goes with, and what that means for its verdict.
view Ties(item: Item, kind: Kind) {
  live served = accessories.served_by(move.plan.items, item)
  live gone = @served.filter(other => other.is_going())
  live left = @served.filter(other => not other.is_going())
  live own =
    accessories.accessories_of(move.plan.items, item.id).filter(other => not other.is_going())

  <ul class="ties">
    if accessories.is_stranded(move.plan.items, item) {
      <li class="suggestion">
        <Icon name={icons.unlink}/>
        <span>
          <strong>"Consider letting this go too. "</strong>
          "You're parting with everything it serves: {names(@gone)}."
        </span>
      </li>
    } else if not @gone.is_empty() {
      <li>
        <Icon name={icons.link}/>
        "You're parting with {names(@gone)}, but this still serves {names(@left)}."
      </li>
    } else if not @left.is_empty() {
      <li><Icon name={icons.link}/>"It serves {names(@left)}, which you haven't let go."</li>
    }
    if not @own.is_empty() {
      <li><Icon name={icons.puzzle}/>"Its accessories: {names(@own)}."</li>
    }
    if item.set is some(name) {
      <li><Icon name={icons.shapes}/>{place_in_set(item, name)}</li>
    }
    if item.tally.shares.total() > 0 {
      <li><Icon name={icons.history}/>"So far: {wording.verdicts(item.tally.shares)}."</li>
    }
    if @served.is_empty() {
      <li><Icon name={icons.ruler}/>{effect_of_letting_go(item, kind)}</li>
    }
  </ul>
}

fn place_in_set(item: Item, name: Str) -> Text {
  others = sets.pieces(move.plan.items, name).filter(piece => piece.id != item.id)
  if others.is_empty() {
    "It's the set {name}."
  } else {
    "It's part of {name}, with {names(others)}."
  }
}

fn effect_of_letting_go(item: Item, kind: Kind) -> Text {
  excess = move.plan.excess_without(item, kind)
  outcome = if excess > 0 {
    "still be {liters(excess)} over"
  } else {
    "have {liters(-excess)} free"
  }

  "Without this, {kind.label} would {outcome}."
}

view Verdicts(item: Item) {
  <div class="verdicts">
    for verdict in Verdict.all {
      <VerdictButton
        verdict={verdict}
        label={verdict.label}
        breaks_set={move.plan.would_break_set(item, verdict)}
        shortcut={commands.key_for(verdict)}
        on.press={move.decide(item, verdict)}
      />
    }
  </div>
}

const ways_to_go_together: List<(Parting, Text)> = [
  (:sell, "Sell with accessories"),
  (:give, "Give with accessories"),
]

view Together(item: Item) {
  // These are locals, so that a click takes just the ones that were drawn.
  ids = move.plan.going_along(item)
  along = ids.map(id => move.plan.items[id])

  if along.is_empty() { return }
  <div class="together">
    <p>"{names(along)} could go along with it."</p>
    for (verdict, label) in ways_to_go_together key verdict {
      <VerdictButton
        verdict={verdict}
        label={label}
        has_icon={false}
        breaks_set={move.plan.would_break_any_set(item.id, ids, verdict)}
        on.press={move.decide_together(item, along, verdict)}
      />
    }
  </div>
}
