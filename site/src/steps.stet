// The page's screens. The address says which is open, so Back and a reload work on any host.
import icons { Drawing }
import router

pub table Step | label: Str   | icon: Drawing {
  belongings   | "Belongings" | icons.boxes
  storage      | "Storage"    | icons.ruler
  decide       | "Decide"     | icons.scale
  lists        | "Lists"      | icons.list_checks
}

pub live current = Step.from_name(router.query("step") else "") else Step.decide

pub fn Step.address(self) -> Href { "?step={@name}" }
