// The card that holds up the queue when a verdict has broken a set.
import icons { Icon }
import ../catalog
import ../move
import ../rules/sets
import ../rules/tally { Verdict }
import ../wording

pub view BrokenSet(name: Str) {
  <article class="panel stack broken-set">
    <header role="alert">
      <span class="emblem large"><Icon name={icons.heart_crack}/></span>
      <div>
        <p class="eyebrow">"That breaks up a set"</p>
        <h1>{name}</h1>
      </div>
    </header>
    <ul class="list">
      for piece in sets.pieces(move.plan.items, name) {
        <li data-kind={piece.kind}>
          <span class="emblem"><Icon name={catalog.item_icon(piece)}/></span>
          <div>
            {piece.name}
            <small>{wording.verdicts(piece.tally.shares, waiting: piece.tally.waiting)}</small>
          </div>
        </li>
      }
    </ul>
    <div class="mends">
      <Mend name={name} verdict={:keep}>"Keep all"</Mend>
      <Mend name={name} verdict={:sell}>"Sell all"</Mend>
      <Mend name={name} verdict={:give}>"Give all"</Mend>
    </div>
    <button on.click={if event.click_count < 2 { move.accept_split(name) }}>
      "Split it anyway"
    </button>
  </article>
}

// This card appears under the pointer, so its buttons ignore the second half of a double click.
view Mend(name: Str, verdict: Verdict, children: view()) {
  <button
    class="tinted"
    data-verdict={verdict}
    on.click={if event.click_count < 2 { move.reunite(name, verdict) }}
  >
    <Icon name={catalog.verdict_icon(verdict)}/>
    children()
  </button>
}
