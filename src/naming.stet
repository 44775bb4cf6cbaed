// The rules for names: when two are the same, when one is blank, and how one is shown.
import unicode

// Names have the same key if they read the same. Text that's pasted from a web page or a document
// often has a no-break space, or a character that can't be seen at all.
pub fn name_key(name: Str) -> Text {
  var visible = ""
  for char in name.chars {
    if not unicode.is_default_ignorable(char) { visible.push_char(char) }
  }

  unicode.name_key(unicode.words(visible).join(" "))
}

// True if it has nothing but spaces and invisible characters.
pub fn looks_blank(text: Str) -> Bool {
  text.chars.all(char => char.is_space() or unicode.is_default_ignorable(char))
}

// Every name and description is kept in this form, so that no screen has to tidy one.
pub fn one_line(name: Str) -> Text {
  unicode.words(name).filter(word => not looks_blank(word)).join(" ")
}

expect one_line("Cut\tpaw,\r\nleft \u{200b} side") == "Cut paw, left side"

// True if it has a line break anywhere but at its ends.
pub fn has_line_break(name: Str) -> Bool {
  unicode.trim(name).chars.any(char => is_line_break(char))
}

fn is_line_break(char: Char) -> Bool { char is '\n'..='\r' | '\u{85}' | '\u{2028}' | '\u{2029}' }
