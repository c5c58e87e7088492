// How full a space is, and the lines for what's in it.
import icons { Icon }
import ../rules/contents { Line }
import ../rules/spaces { Space }
import ../wording

// A longer list is folded after this many, so that the next space isn't screens away.
const unfolded_lines = 10

pub view Fullness(space: Space, used: Int) {
  <div class="fullness">
    <div class="bar" aria-hidden="true">
      <span class="used" style.flex-grow={used}></span>
      <span style.flex-grow={space.liters() - used}></span>
    </div>
    <span class="number">"{used.with_commas()} of {wording.liters(space.liters())}"</span>
  </div>
}

// `on.pick` gets the id of the item whose line was pressed.
pub view Contents(lines: List<Line>, on.pick: Text) {
  // Folding a single line would save no room.
  if lines.size <= unfolded_lines + 1 {
    <Lines lines={lines} on.pick={on.pick(value)}/>
  } else {
    <Lines lines={lines[..unfolded_lines]} on.pick={on.pick(value)}/>
    <details>
      <summary>"{(lines.size - unfolded_lines).with_commas()} more items"</summary>
      <Lines lines={lines[unfolded_lines..]} on.pick={on.pick(value)}/>
    </details>
  }
}

view Lines(lines: List<Line>, on.pick: Text) {
  if lines.is_empty() { return }
  <ul class="lines">
    for line in lines key line.item.id {
      <li>
        <button class="plain" aria-haspopup="dialog" on.click={on.pick(line.item.id)}>
          <span class="what">{wording.line(line)}</span>
          if line.pinned > 0 { <span class="pinned">{wording.pinned(line.pinned)}</span> }
          <Icon name={icons.pin}/>
          <span class="sr-only">"Pin to a space"</span>
        </button>
      </li>
    }
  </ul>
}
