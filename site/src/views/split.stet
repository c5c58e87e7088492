// The dialog that shares one item's quantity among the verdicts.
import icons { Icon }
import widgets/dialog
import ../catalog
import ../move
import ../rules/items { Item }
import ../rules/tally { Count, Shares, Verdict }

pub view SplitDialog(item: Item, on.close) {
  // There's a field for each verdict, and a blank one counts as zero.
  var counts: List<Count?> = fields_for(item.tally.shares)
  live shares = shares_in(@counts)
  live left = item.tally.owned - @shares.total()

  fn give_all(verdict: Verdict) {
    @counts = fields_for(Shares {})
    @counts[Int(verdict)] = item.tally.owned
  }

  fn save() {
    if @left < 0 { return }
    move.divide(item, @shares)
    on.close()
  }

  <dialog.Dialog aria-label="Verdicts for {item.name}" on.close={on.close()}>
    <form on.submit={save()}>
      <hgroup>
        <h2>{item.name}</h2>
        <p>"You own {item.tally.owned}. How many go where?"</p>
      </hgroup>
      for i, verdict in Verdict.all key i {
        <div class="share" data-verdict={verdict}>
          <span class="emblem"><Icon name={catalog.verdict_icon(verdict)}/></span>
          <span>{verdict.label}</span>
          <input
            inputmode="numeric"
            placeholder="0"
            aria-label="Number {verdict.outcome}"
            value={edit @counts[i]}
          />
          <button
            type="button"
            class="small"
            aria-label="All {verdict.outcome}"
            on.click={give_all(verdict)}
          >
            "All"
          </button>
          <button
            type="button"
            class="small"
            aria-label="Rest {verdict.outcome}"
            disabled={@left <= 0}
            on.click={@counts[i] = @shares.count(verdict) + @left}
          >
            "Rest"
          </button>
        </div>
      }
      <p role="status" class="remainder" class.danger={@left < 0}>
        if @left < 0 { "That's {-@left} more than you own." } else { "{@left} left in the queue." }
      </p>
      <footer>
        <button type="button" on.click={on.close()}>"Cancel"</button>
        <button class="primary" disabled={@left < 0}>"Save"</button>
      </footer>
    </form>
  </dialog.Dialog>
}

fn fields_for(shares: Shares) -> List<Count?> {
  Verdict.all.map(verdict => if shares.count(verdict) > 0 {
    some(shares.count(verdict))
  } else {
    none
  })
}

fn shares_in(counts: [Count?]) -> Shares {
  var shares = Shares {}
  for i, verdict in Verdict.all { shares.set(verdict, counts[i] else 0) }
  shares
}
