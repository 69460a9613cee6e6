// Which spellings of a name are one person's.
import unicode

// Two names are the same person's if they differ only in capitals, spacing, invisible marks, or the
// kind of apostrophe or dash. The keys are saved, so a change here needs a new version of Roll.
pub fn key_of(name: Str) -> Text {
  visible = unicode.split_where(name, unicode.is_default_ignorable).join("")
  folded = unicode.name_key(tidy(visible))
  straight =
    unicode.split_where(folded, mark => mark is '\u{2018}' | '\u{2019}' | '\u{2bc}').join("'")
  unicode.split_where(straight, mark => mark is '\u{2010}' | '\u{2011}' | '\u{2013}').join("-")
}

// `unicode.words` would also split at a byte order mark, which `key_of` takes to be invisible.
pub fn tidy(name: Str) -> Text {
  parts = unicode.split_where(unicode.trim(name), letter => letter.is_space())
  parts.filter(part => not part.is_empty()).join(" ")
}
