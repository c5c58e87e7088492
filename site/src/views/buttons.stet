// Buttons that several screens share.
import icons { Drawing, Icon }

pub view IconButton(icon: Drawing, label: Str, ...button) {
  <button class="ghost icon" aria-label={label} data-tip={label} ...><Icon name={icon}/></button>
}

// A button that ignores the second half of a double click. Use it wherever the first half may bring
// something new under the pointer, such as the next card, row or warning, or "One more round".
// Otherwise the second half would act on what nobody has looked at.
pub view SingleClickButton(on.press, children: view(), ...button) {
  <button on.click={if event.click_count < 2 { on.press() }} ...>
    children()
  </button>
}

pub view RemoveButton(name: Str, on.remove) {
  label = "Remove {name}"

  <SingleClickButton class="ghost icon" aria-label={label} data-tip={label} on.press={on.remove()}>
    <Icon name={icons.trash_2}/>
  </SingleClickButton>
}
