// Says when two texts that people entered are the same.
import unicode

// References that read the same give the same text. One that's pasted from a letter may differ from
// one that's typed in its spaces, dashes and ligatures, or have characters that can't be seen.
pub fn as_read(reference: Str) -> Text {
  var plain = ""
  for c in unicode.nfkc(reference).chars {
    if unicode.is_default_ignorable(c) { continue }
    is_dash = unicode.category(c) is :dash_punctuation or c == '\u{2212}'  // That's a minus sign.
    plain.push_char(if is_dash { '-' } else { c })
  }

  unicode.name_key(unicode.words(plain).join(" "))
}
