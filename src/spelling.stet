// Typed and pasted text often has stray spaces, and characters that can't be seen. How it's cleaned
// depends on what it's for: a value is parsed, a name is printed, and a key is compared.
import unicode

// For a number, a yes or no, or anything else that's parsed. It leaves out the invisible
// characters, and puts one plain space between words.
pub fn as_value(text: Str) -> Text {
  seen = unicode.split_where(text, character => unicode.is_default_ignorable(character)).join("")
  unicode.words(seen).join(" ")
}

// For a name that's printed. It puts one plain space between words, and leaves each word as it's
// written, since some scripts need their invisible joiners.
pub fn as_name(text: Str) -> Text {
  unicode.words(text).filter(word => not as_value(word).is_empty()).join(" ")
}

// For comparing names or headings, which are the same if their keys are. Case doesn't count.
pub fn as_key(text: Str) -> Text { unicode.name_key(as_value(text)) }
