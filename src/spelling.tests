import random

fn chars_with(property: Str) -> List<Char> {
  ends = unicode.property_ranges(property) else panic("Unicode has that property")
  var found = List<Char>()
  for range in ends.chunks(2) {
    for code in range[0]..=range[1] {
      if Char.of(u32(code)) is some(c) { found.push(c) }
    }
  }

  found
}

// Unicode calls the last three letters and marks, but they're drawn as nothing.
fn invisible_chars() -> Set<Char> {
  Set.of(chars_with("Default_Ignorable_Code_Point") + ['\u{13441}', '\u{13442}', '\u{16fe4}'])
}

test "of all Unicode's characters, only the visible letters and digits and their accents count" {
  set_time_limit(120s)
  invisible = invisible_chars()
  letters = Set.of(chars_with("L") + chars_with("N")).difference(invisible)
  accents = Set.of(chars_with("Mn") + chars_with("Mc")).difference(invisible)
  private_use = Set.of(chars_with("Co")[1..])
  plain = as_read("n1")
  for c in chars_with("Assigned") + ['\u{378}', '\u{2065}', '\u{10ffff}'] {
    if private_use.has(c) { continue }

    // A form such as a ligature stands for its parts. U+0345 is a form of the letter iota.
    parts = unicode.fold_full(unicode.nfkd("{c}")).char_list()
    is_letter = parts.any(part => letters.has(part))
    expect (c, as_read("{c}n-{c}1") != plain) == (c, is_letter)
    expect (c, as_read("n{c}1") != plain) == (c, is_letter or accents.has(parts[0]))
  }
}

// Each row has the ways to write one letter or digit.
const forms: [[Str]] = [
  ["a", "A", "\u{ff41}", "\u{1d400}"],
  ["\u{e1}", "A\u{301}", "a\u{200d}\u{301}", "a\u{1f}\u{301}"],
  ["\u{1ead}", "a\u{323}\u{302}", "\u{c2}\u{fff9}\u{323}"],
  ["\u{430}", "\u{410}"],
  ["1", "\u{b9}", "\u{2460}", "1\u{fe0f}\u{20e3}"],
  ["\u{661}"],
  ["\u{3007}"],
  ["\u{915}\u{93f}"],
  ["\u{915}\u{940}"],
  ["\u{ac00}", "\u{1100}\u{1161}", "\u{3131}-\u{314f}"],
]

const clutter: [Str] = [
  "",
  "",
  " ",
  "-",
  "'",
  "\u{b4}",
  "/\u{301}",
  "\u{2260}",
  "\u{1f}",
  "\u{200b}",
  "\u{2800}",
  "\u{3164}",
  "\u{e000}",
  "\u{1f600}",
]

fn written(edit rng: random.Rng, letters: [Int]) -> Text {
  var text = ""
  for letter in letters {
    text.add(clutter[rng.below(clutter.size)])
    text.add(forms[letter][rng.below(forms[letter].size)])
  }

  text + clutter[rng.below(clutter.size)]
}

test "two texts read the same just if they have the same letters and digits, however they're written" {
  var rng = random.new(1)
  var readings = Map<List<Int>, Text>(), meanings = Map<Text, List<Int>>()
  for _ in 0..10_000 {
    letters = List.filled_by(rng.below(4), _ => rng.below(forms.size))
    text = written(edit rng, letters)
    expect (text, readings.get_or_insert(letters, as_read(text))) == (text, as_read(text))
    expect (text, meanings.get_or_insert(as_read(text), letters)) == (text, letters)
  }
}

// How references were compared until only their letters and digits counted.
fn as_read_before(reference: Str) -> Text {
  var plain = ""
  for c in unicode.nfkc(reference).chars {
    if unicode.is_default_ignorable(c) { continue }
    is_dash = unicode.category(c) is :dash_punctuation or c == '\u{2212}'
    plain.push_char(if is_dash { '-' } else { c })
  }

  unicode.name_key(unicode.words(plain).join(" "))
}

test "references that an earlier build took for one notice still read the same" {
  set_time_limit(120s)
  pieces = [
    "",
    "a",
    "\u{c1}",
    "\u{301}",
    "\u{323}",
    "\u{345}",
    "\u{3b9}",
    "\u{b4}",
    " ",
    "\t",
    "\u{85}",
    "-",
    "\u{2212}",
    "\u{1f}",
    "\u{200b}",
    "\u{2116}",
    "No",
  ]

  pairs = pieces.flat_map(first => pieces.map(second => first + second))
  var readings = Map<Text, Text>()
  for text in pairs.flat_map(first => pairs.map(second => first + second)) {
    now = as_read(text)
    expect (text, readings.get_or_insert(as_read_before(text), now)) == (text, now)
  }
}
