// Text as it shows on a screen, which is what a reason or a name has to be judged by.
import unicode

// This drops the characters that leave no mark, and closes up the spaces, as a page does.
pub fn as_shown(text: Str) -> Text {
  var marks = ""
  for char in text.chars {
    if not is_unseen(char) { marks.push_char(char) }
  }

  unicode.words(marks).join(" ")
}

// Tabs and line breaks are controls too, but they show as a space.
fn is_unseen(char: Char) -> Bool {
  char is '\u{0}'..='\u{8}' | '\u{e}'..='\u{1f}' | '\u{7f}'..='\u{9f}'
    or unicode.is_default_ignorable(char)
}
