// The count of everything, written as the sum that it is.
import ../move
import ../rules/lists

pub view Totals() {
  live totals = lists.totals(move.plan.items.values())

  <div class="totals">
    <div class="bar" aria-hidden="true">
      <span data-verdict="keep" style.flex-grow={@totals.kept}></span>
      <span data-verdict="sell" style.flex-grow={@totals.sold}></span>
      <span data-verdict="give" style.flex-grow={@totals.given}></span>
      <span data-verdict="box" style.flex-grow={@totals.boxed}></span>
      <span style.flex-grow={@totals.undecided - @totals.boxed}></span>
    </div>
    <p>
      <Term count={@totals.kept} data-verdict="keep">"kept"</Term>
      " + "
      <Term count={@totals.sold} data-verdict="sell">"to sell"</Term>
      " + "
      <Term count={@totals.given} data-verdict="give">"to give"</Term>
      " + "
      <Term count={@totals.undecided}>
        "undecided"
        if @totals.boxed > 0 { " ({@totals.boxed.with_commas()} boxed)" }
      </Term>
      " = "
      <Term count={@totals.owned}>"owned"</Term>
    </p>
  </div>
}

view Term(count: Int, children: view(), ...span) {
  <span class="term" ...><strong>"{count.with_commas()} "</strong>children()</span>
}
