// Cuts a log into lines, and a line into fields, whatever they mean.
import unicode

// A lone CR ends a line too, as in some exports from a Mac.
pub fn lines_of(text: Str) -> List<Str> {
  if not text.has('\r') { return text.lines() }
  text.lines().flat_map(line => line.split('\r').list())
}

// Any run of the spaces that `unicode.words` splits at is one separator.
pub type Separator = comma | tab | spaces

pub fn usual_separator(line: Str) -> Separator {
  if line.has(',') { :comma } else if line.has('\t') { :tab } else { :spaces }
}

// The fields, without their quotes or the spaces around them. Returns none if the quotes don't pair
// up.
pub fn fields_of(line: Str, separator: Separator) -> List<Text>? {
  if line.has('"') { return fields_with_quotes(line, separator) }
  match separator {
    :comma => line.split(',').list().map(field => Text(unicode.trim(field)))
    :tab => line.split('\t').list().map(field => Text(unicode.trim(field)))
    :spaces => unicode.words(line).map(word => Text(word))
  }
}

// Any kind of space may pad a field's quotes, and those inside it have to stay as they are. The
// CSV library allows only plain ones around quotes, so it can't be used here.
fn fields_with_quotes(line: Str, separator: Separator) -> List<Text>? {
  var fields = List<Text>(), rest = line
  loop {
    if separator == :spaces { rest = unicode.trim(rest) }
    var (field, next) = cut_at_separator(rest, separator)
    if unicode.trim(field).starts_with(`"`) {
      (inside, after) = try cut_at_closing_quote(try rest.cut('"').1)
      fields.push(unicode.trim(inside))
      (field, next) = cut_at_separator(after, separator)
      if not unicode.trim(field).is_empty() { return none }
    } else {
      fields.push(unicode.trim(field))
    }

    rest = next else return fields
  }
}

// What comes before the first separator, and what comes after it if there is one.
fn cut_at_separator(text: Str, separator: Separator) -> (Str, Str?) {
  if separator == :comma { return text.cut(',') }
  if separator == :tab { return text.cut('\t') }
  var rest = text
  loop {
    before = text[..text.size - rest.size]
    letter = rest.next_char() else return (text, none)
    if letter.is_space() or letter == '\u{feff}' { return (before, rest) }
  }
}

// `text` is what follows an opening quote. A doubled quote stands for itself.
fn cut_at_closing_quote(text: Str) -> (Text, Str)? {
  var inside = "", rest = text
  loop {
    (part, some(after)) = rest.cut('"') else return none
    inside.add(part)
    rest = after.strip_prefix(`"`) else return (inside, after)
    inside.push('"')
  }
}
