// How a scenario is split into lines, and the two ways in which their text is split further.
import unicode

const byte_order_mark: [u8] = [0xef, 0xbb, 0xbf]

// CR LF comes first, so that it ends just one line.
const other_line_ends: List<Text> = [
  "\r\n",
  "\r",
  "\u{b}",
  "\u{c}",
  "\u{85}",
  "\u{2028}",
  "\u{2029}",
]

// Ends every line with LF, and drops a byte-order mark. A line end that was missed would hide the
// next line's message in a comment or a clearance.
pub fn with_plain_line_ends(file: [u8]) -> List<u8> {
  var plain = copy (file.strip_prefix(byte_order_mark) else file)
  for line_end in other_line_ends { plain = plain.replace(line_end, "\n") }
  plain
}

// Lines and forms are read in these, so `FL350.` is one word, which isn't a level.
pub fn words_between_spaces(text: Str) -> List<Str> { text.words().list() }

// Mistakes are looked for in these, so that punctuation can't hide a keyword. Otherwise a slip such
// as CLIMB/MAINTAIN FL350 would be carried out and change nothing.
pub fn runs_of_letters_and_digits(text: Str) -> List<Str> {
  unicode
    .split_where(text, c => not (unicode.is_letter(c) or unicode.is_digit(c)))
    .filter(run => not run.is_empty())
}
