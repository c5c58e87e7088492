// A backup or a saved move may have been edited by hand, into something that no form would save.
import json
import test_tabs { css, open_tab }
import ./rules/items { Item }
import ./rules/samples { thing, things }
import ./rules/tally { Shares }
import ./visits { open_backup }

with test_tabs

fn file_of(listed: [Item]) -> Text {
  `{"plan":{"spaces":[],"items":` + json.encode(things(listed)) + "}}"
}

fn camera_and_china() -> List<Item> {
  [
    thing("Camera", shares: Shares { sold: 1 }),
    thing("Lens", shares: Shares { kept: 1 }, serves: ["Camera", "Lens", "Drone"]),
    thing("Plates", shares: Shares { kept: 1 }, set: "China"),
    thing("Cups", shares: Shares { sold: 1 }, set: "china"),
  ]
}

test "a backup that was edited by hand hides neither a broken set nor a stranded lens" {
  tab = open_tab("/")
  open_backup(tab, file_of(camera_and_china()))
  expect tab.texts(css(".broken-set :is(h1, small)")) == ["China", "1 kept", "1 to sell"]
  tab.click("Split it anyway")
  expect tab.texts(css("h1")) == ["Lens"]
  expect tab.has_text(css(".suggestion"), "everything it serves: Camera.")
}
