// The card that holds up the queue when a verdict has broken a set.
import icons { Icon }
import ../catalog
import ../move
import ../rules/sets
import ../rules/tally { Verdict }
import ../wording
import ./buttons { SingleClickButton }
import ./verdict_button { VerdictButton }

const ways_to_mend: List<(Verdict, Text)> = [
  (:keep, "Keep all"), (:sell, "Sell all"), (:give, "Give all"),
]

pub view BrokenSet(name: Str) {
  <article class="panel stack broken-set">
    <header role="alert">
      <span class="emblem large"><Icon name={icons.heart_crack}/></span>
      <div>
        <p class="eyebrow">"That breaks up a set"</p>
        <h1>{name}</h1>
      </div>
    </header>
    <ul class="list">
      for piece in sets.pieces(move.plan.items, name) {
        <li data-kind={piece.kind}>
          <span class="emblem"><Icon name={catalog.item_icon(piece)}/></span>
          <div>
            {piece.name}
            <small>{wording.verdicts(piece.tally.shares, waiting: piece.tally.waiting)}</small>
          </div>
        </li>
      }
    </ul>
    <div class="mends">
      for (verdict, label) in ways_to_mend key verdict {
        <VerdictButton verdict={verdict} label={label} on.press={move.reunite(name, verdict)}/>
      }
    </div>
    <SingleClickButton on.press={move.accept_split(name)}>"Split it anyway"</SingleClickButton>
  </article>
}
