// A field for how many things, in which zero is shown as a blank and a blank counts as zero.
import editing { Draft }
import ../rules/tally { Count }

pub fn blank_if_zero(count: Count) -> Count? {
  if count > 0 { count } else { none }
}

pub view CountField(label: Str, edit count: Draft<Count?>) {
  <input inputmode="numeric" placeholder="0" aria-label={label} value={edit @count}/>
}
