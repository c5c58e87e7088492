// The dialog that shares one item's quantity among the verdicts.
import calls { Edit }
import editing { Draft }
import form_state
import icons { Icon }
import ../catalog
import ../move
import ../rules/items { Item }
import ../rules/tally { Count, Shares, Verdict }
import ./count_field { CountField, blank_if_zero }
import ./form_dialog { FormDialog }

data Counts { kept: Count?, sold: Count?, given: Count?, boxed: Count? }

pub view SplitDialog(item: Item, on.close) {
  var draft = Draft.of(counts_for(item.tally.shares))
  live left = item.tally.owned
    - [@draft.kept, @draft.sold, @draft.given, @draft.boxed].sum(count => Int(count.value() else 0))

  fn give_all(verdict: Verdict) {
    var all = Shares {}
    all.set(verdict, item.tally.owned)
    @draft.set(counts_for(all))
  }

  fn save(change: Edit<Counts>) {
    if @left < 0 { return }
    move.divide(item, shares_in(form_state.typed(change)))
    on.close()
  }

  <FormDialog form_id="split-form" aria-label="Verdicts for {item.name}" on.close={on.close()}>
    <form id="split-form" edits={edit @draft} key={item.id} on.submit={save(form)}>
      <hgroup>
        <h2>{item.name}</h2>
        <p>"You own {item.tally.owned}. How many go where?"</p>
      </hgroup>
      <Share verdict={:keep} count={edit @draft.kept} left={@left} on.all={give_all(value)}/>
      <Share verdict={:sell} count={edit @draft.sold} left={@left} on.all={give_all(value)}/>
      <Share verdict={:give} count={edit @draft.given} left={@left} on.all={give_all(value)}/>
      <Share verdict={:box} count={edit @draft.boxed} left={@left} on.all={give_all(value)}/>
      <p role="status" class="remainder" class.danger={@left < 0}>
        if @left < 0 { "That's {-@left} more than you own." } else { "{@left} left in the queue." }
      </p>
      <footer>
        <button type="button" on.click={on.close()}>"Cancel"</button>
        <button class="primary" disabled={@left < 0}>"Save"</button>
      </footer>
    </form>
  </FormDialog>
}

view Share(verdict: Verdict, edit count: Draft<Count?>, left: Int, on.all: Verdict) {
  <div class="share" data-verdict={verdict}>
    <span class="emblem"><Icon name={catalog.verdict_icon(verdict)}/></span>
    <span>{verdict.label}</span>
    <CountField label="Number {verdict.outcome}" count={edit @count}/>
    <button
      type="button"
      class="small"
      aria-label="All {verdict.outcome}"
      on.click={on.all(verdict)}
    >
      "All"
    </button>
    <button
      type="button"
      class="small"
      aria-label="Rest {verdict.outcome}"
      disabled={left <= 0}
      on.click={@count.set((@count.value() else 0) + left)}
    >
      "Rest"
    </button>
  </div>
}

fn shares_in(counts: Counts) -> Shares {
  Shares {
    kept: counts.kept else 0,
    sold: counts.sold else 0,
    given: counts.given else 0,
    boxed: counts.boxed else 0,
  }
}

fn counts_for(shares: Shares) -> Counts {
  Counts {
    kept: blank_if_zero(shares.kept),
    sold: blank_if_zero(shares.sold),
    given: blank_if_zero(shares.given),
    boxed: blank_if_zero(shares.boxed),
  }
}
