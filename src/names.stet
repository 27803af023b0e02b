// Which names count as the same, so that no person or snowmobile is listed twice.
import unicode
import ./units { Name }

// Names match if they differ only in case, spaces, punctuation and characters that aren't shown.
pub fn are_distinct(names: [Name]) -> Bool {
  Set.of(names.map(name => spelling(name))).size == names.size
}

const dot_above: Char = '\u{307}'

// Returns what tells a name from others. I, i, İ and ı are one letter, since Turkish pairs their
// cases differently.
fn spelling(name: Str) -> Text {
  folded = unicode.split_where(unicode.name_key(name), is_ignored_in_names).join("")
  var spelled = "", is_on_an_i = false
  for char in unicode.nfd(folded.replace("ı", "i")).chars {
    // By now İ is an i and a dot, which may have other accents between them.
    if unicode.category(char) is not :nonspacing_mark { is_on_an_i = char == 'i' }
    if not (is_on_an_i and char == dot_above) { spelled.push_char(char) }
  }

  spelled
}

fn is_ignored_in_names(char: Char) -> Bool {
  category = unicode.category(char)

  // People type these three as apostrophes, though Unicode doesn't call them punctuation.
  is_punctuation = category.label.starts_with("P") or char is '`' | '´' | 'ʼ'
  is_hidden = category is :control | :format or unicode.is_default_ignorable(char)
  char.is_space() or is_punctuation or is_hidden
}
