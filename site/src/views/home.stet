// The picture of the new home, with a cabinet for each kind of storage.
import icons { Drawing, Icon }
import ../catalog
import ../move
import ../rules/fit { Gauge }
import ../rules/shelving { Block }
import ../rules/spaces { Kind }
import ../wording { liters }

const moving_box_liters = 45

// `current` is the id of an item to pick out.
pub view Home(current: Text? = none) {
  <section class="home" aria-label="Your new home">
    <header>
      <Headline/>
      <ul class="legend">
        <li><span class="block kept"></span>"Kept"</li>
        <li><span class="block boxed"></span>"Boxed"</li>
        <li><span class="block waiting"></span>"In the queue"</li>
      </ul>
    </header>
    <div class="room">
      for gauge in move.gauges { <Cabinet gauge={gauge} current={current}/> }
    </div>
  </section>
}

// The blocks' tooltips say the same, but only to someone with a mouse.
pub view Piles() {
  if move.outlook != :over { return }
  <details class="piles">
    <summary>"What's piled on top"</summary>
    <ul>
      for gauge in move.gauges if gauge.is_over() {
        <li>"{gauge.kind.label}: {wording.names(shelving.piled(move.plan, gauge))}"</li>
      }
    </ul>
  </details>
}

view Headline() {
  <hgroup class="outlook {move.outlook.name}">
    match move.outlook {
      :nothing_listed => {
        <h2>"An empty home"</h2>
        <p>"It fills up as you list your belongings."</p>
      }
      :over => {
        excess = move.gauges.sum(gauge => max(gauge.excess(), 0))
        boxes = excess.ceil_div(moving_box_liters).with_noun("moving box", "moving boxes")
        <h2>"{liters(excess)} too much"</h2>
        <p>"That's {boxes} with nowhere to go."</p>
      }
      :too_big => {
        bulky = move.plan.items.values().filter(item => fit.is_too_big(item, move.plan.spaces))
        <h2>"Something is too big"</h2>
        <p>"No single space of its kind can hold {wording.names(bulky)}."</p>
      }
      :left_over => {
        <h2>"Some things have no place"</h2>
        <p>{wording.left_over(move.left_over)}</p>
      }
      :fits => {
        <h2>"Everything fits"</h2>
        <p>"There's room for all that you haven't let go."</p>
      }
    }
  </hgroup>
}

// This stands on top of a cabinet once all that counts there has a place.
table ornament(kind: Kind) -> Drawing {
  :closet  => icons.bird
  :shelves => icons.sprout
  :kitchen => icons.amphora
  :drawers => icons.lamp
  :utility => icons.sailboat
}

view Cabinet(gauge: Gauge, current: Text?) {
  live blocks = shelving.blocks(move.plan, gauge)

  <figure
    class="cabinet"
    data-kind={gauge.kind}
    class.over={gauge.is_over()}
    class.missing={gauge.capacity == 0}
  >
    <div class="drawing" aria-hidden="true">
      <div class="frame"></div>
      if gauge.capacity > 0 and not gauge.is_over() and not move.short_kinds.has(gauge.kind) {
        <Icon class="ornament" name={ornament(gauge.kind)}/>
      }
      for block in @blocks key "{block.item.id} {block.standing.name} {block.row}" {
        <Stored block={block} is_current={block.item.id == current}/>
      }
    </div>
    <figcaption>
      <span class="kind">{gauge.kind.label}</span>
      <strong>
        if gauge.percent() is some(percent) { "{percent.with_commas()}%" } else { "None" }
      </strong>
      <small>
        if gauge.is_over() {
          "{liters(gauge.excess())} over"
        } else {
          "{liters(-gauge.excess())} free"
        }
      </small>
    </figcaption>
  </figure>
}

view Stored(block: Block, is_current: Bool) {
  // Only a block's width means anything. Its height and shade set it apart from its neighbors.
  look = block.item.name.bytes.sum(byte => Int(byte)) % 4

  <div
    class="block {block.standing.name} look-{look}"
    class.outside={block.is_outside()}
    class.current={is_current}
    data-tip={block.item.name}
    style.left="{block.left * 100.0}%"
    style.width="{block.width * 100.0}%"
    style.--row={block.row}
    style.--pieces={block.pieces}
  >
    if block.width > 0.2 and block.pieces == 1 { <Icon name={catalog.item_icon(block.item)}/> }
  </div>
}
