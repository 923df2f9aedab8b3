// Says when two texts that people entered are the same. One that's pasted from a letter may differ
// from one that's typed in its spaces and punctuation, or have characters that can't be seen.
import unicode

// A text's visible letters and digits, in any script, with their accents. Case and forms such as
// ligatures make no difference.
pub fn as_read(text: Str) -> Text {
  // Forms come first, since a symbol such as № stands for letters.
  shown = unicode.split_where(unicode.nfkc(text), c => unicode.is_default_ignorable(c)).join("")

  var kept = "", is_on_letter = false
  for c in unicode.name_key(shown).chars {
    match kind_of(c) {
      :letter_or_digit => is_on_letter = true
      :accent => {}
      :invisible => continue
      :other => is_on_letter = false
    }

    // An accent on a space or a symbol is left out with it, as in O´Neil.
    if is_on_letter { kept.push_char(c) }
  }

  unicode.nfc(kept)  // Characters that were apart may now combine.
}

type Kind = letter_or_digit | accent | invisible | other

fn kind_of(c: Char) -> Kind {
  // Unicode calls these blanks letters and marks, and doesn't say that they're ignorable.
  if c is '\u{13441}' | '\u{13442}' | '\u{16fe4}' { return :invisible }

  match unicode.category(c) {
    :uppercase_letter | :lowercase_letter | :titlecase_letter => :letter_or_digit
    :modifier_letter | :other_letter => :letter_or_digit
    :decimal_number | :letter_number | :other_number => :letter_or_digit
    :nonspacing_mark | :spacing_mark => :accent
    :control | :format if not c.is_space() => :invisible
    else => :other
  }
}
