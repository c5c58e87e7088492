// Buttons that show only an icon.
import icons { Drawing, Icon }

pub view IconButton(icon: Drawing, label: Str, ...button) {
  <button class="ghost icon" aria-label={label} data-tip={label} ...><Icon name={icon}/></button>
}

// The second half of a double click would remove the row that has moved up.
pub view RemoveButton(name: Str, on.remove) {
  <IconButton
    icon={icons.trash_2}
    label="Remove {name}"
    on.click={if event.click_count < 2 { on.remove() }}
  />
}
