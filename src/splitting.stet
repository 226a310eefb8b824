// The two ways in which a scenario's text is split up.
import unicode

// Lines and forms are read in these, so `FL350.` is one word, which isn't a level.
pub fn words_between_spaces(text: Str) -> List<Str> { text.words().list() }

// Mistakes are looked for in these, so that punctuation can't hide a keyword. Otherwise a slip such
// as CLIMB/MAINTAIN FL350 would be carried out and change nothing.
pub fn runs_of_letters_and_digits(text: Str) -> List<Str> {
  unicode
    .split_where(text, c => not (unicode.is_letter(c) or unicode.is_digit(c)))
    .filter(run => not run.is_empty())
}
