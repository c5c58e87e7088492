// Takes a name as someone who reads it would, whichever characters it was typed with.
import unicode

fn is_unseen(char: Char) -> Bool {
  unicode.is_default_ignorable(char) or (unicode.category(char) == :control and not char.is_space())
}

table plainly(char: Char) -> Char {
  '\u{2018}'..='\u{201b}' => '\''
  '\u{201c}'..='\u{201f}' => '"'
  '\u{2800}'              => ' '  // Braille's blank
  else                    => char
}

pub fn is_blank(name: Str) -> Bool {
  name.chars.all(char => is_unseen(char) or plainly(char).is_space())
}

pub fn or_unnamed(name: Str) -> Text {
  claim result == (if is_blank(name) { "Unnamed" } else { name }) and not is_blank(result)

  if is_blank(name) { "Unnamed" } else { name }
}

pub fn unless_blank(name: Str) -> Text? {
  claim if is_blank(name) { result is none } else { result == name }

  if is_blank(name) { none } else { name }
}

// Two names have the same key if they differ only in case, spacing, characters that don't show, or
// the curl of their apostrophes and quotation marks.
pub fn key(name: Str) -> Text {
  var plain = ""
  for char in name.chars {
    if not is_unseen(char) { plain.push_char(plainly(char)) }
  }

  unicode.name_key(unicode.words(plain).join(" "))
}
