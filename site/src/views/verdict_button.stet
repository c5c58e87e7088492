// The button that gives a verdict to an item, to it and its accessories, or to a whole set.
import icons { Icon }
import widgets/shortcuts { Keys }
import ../catalog
import ../rules/tally { Verdict }
import ./buttons { SingleClickButton }

pub view VerdictButton(
  verdict: Verdict,
  label: Str,
  has_icon: Bool = true,
  breaks_set: Bool = false,
  shortcut: Keys? = none,
  on.press,
) {
  <SingleClickButton class="tinted" data-verdict={verdict} on.press={on.press()}>
    if has_icon { <Icon name={catalog.verdict_icon(verdict)}/> }
    <span>
      {label} if breaks_set { <small>"Breaks the set"</small> }
    </span>
    if shortcut is some(keys) { <kbd class="wide-only" aria-hidden="true">{keys}</kbd> }
  </SingleClickButton>
}
