// Whether two people have typed the same name, or the same reply.
import text_search
import unicode

// Texts have the same key if they differ only in case, in the size of their spaces, which a page
// doesn't show, or in invisible characters. Sinhala's joiner is one, and keyboards differ on it.
pub fn key(text: Str) -> Text {
  var visible = ""
  for letter in text.chars {
    if not unicode.is_default_ignorable(letter) { visible.push_char(letter) }
  }

  unicode.name_key(unicode.words(visible).join(" "))
}

// A search looks for one of these in another. So it ignores all that `key` does, and accents too.
pub fn search_key(text: Str) -> Text { text_search.fold(key(text)) }

expect key("Line 1 2") != key("Line 12")
expect key("கலா") != key("காலா") and key("මල්") != key("මල")
