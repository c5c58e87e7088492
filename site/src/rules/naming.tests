// Two pieces are in one set just if a reader would take their sets' names for the same.
import ./samples { handwritten, item, plan_in, plan_of }
import ./sets

// A reader can tell each of these from the others, or the page doesn't say that they match.
type Mark = space | e | accented_e | apostrophe | quote | prime | cyrillic_e

table ways_to_type(mark: Mark) -> List<Text> {
  :space      => [" ", "  ", "\t", "\u{a0}", "\u{2009}", "\u{3000}", "\u{2800}", " \u{200b}\u{202f}"]
  :e          => ["e", "E"]
  :accented_e => ["é", "É", "e\u{301}", "e\u{200d}\u{301}"]
  :apostrophe => ["'", "‘", "’", "‚", "‛"]
  :quote      => ["\"", "“", "”", "„", "\u{201f}"]
  :prime      => ["′"]
  :cyrillic_e => ["\u{435}"]
}

table Unseen       | text: Str {
  zero_width_space | "\u{200b}"
  soft_hyphen      | "\u{ad}"
  word_joiner      | "\u{2060}"
  direction_mark   | "\u{200e}"
  byte_order_mark  | "\u{feff}"
  variant_selector | "\u{fe0f}"
  control          | "\u{7f}"
}

data Keystroke { way: u8, unseen: Unseen? }
type Position = Int where 0 <= it <= 3

// An x after the second mark keeps a longer name from being blank.
fn typed(marks: [Mark], keystrokes: [Keystroke]) -> Text {
  var name = ""
  for at, mark in marks {
    ways = ways_to_type(mark)
    if at == 2 { name.add("x") }
    name.add(ways[Int(keystrokes[at].way) % ways.size])
    if keystrokes[at].unseen is some(unseen) { name.add(unseen.text) }
  }

  name
}

fn as_read(marks: [Mark]) -> Text {
  typed(marks, List.filled(marks.size, Keystroke { way: 0, unseen: none })).words().list().join(" ")
}

test "however two names are typed, they make one set just if they read the same" (
  marks: [Mark; 4],
  slip: (Position, Mark)?,
  first: [Keystroke; 4],
  second: [Keystroke; 4],
) {
  var others = marks
  if slip is some((at, mark)) { others[at] = mark }
  (one, other) = (typed(marks, first), typed(others, second))
  pieces = [item("Cups", set: one), item("Pot", set: other)]
  opened = plan_in(handwritten(pieces)) else panic("the file was refused")
  for plan in [plan_of(pieces), opened] {
    expect sets.names(plan.items)
      == if as_read(marks) == as_read(others) { [one] } else { [one, other] }
  }
}

test "a name is blank just if it has only spaces and characters that don't show" (
  marks: [Mark; 2],
  keystrokes: [Keystroke; 2],
) {
  expect is_blank(typed(marks, keystrokes)) == marks.all(mark => mark == :space)
  expect is_blank("") and Unseen.all.all(unseen => is_blank(unseen.text))
}
