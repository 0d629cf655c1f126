// The shop's table of stock: the real size of a board or a post that a plan draws in millimetres.
import unicode
import ./chains { Term }
import ./phrases { ends_phrase }
import ./tape { Fraction, Length, inch }
import ./tokens { Token, number_at }

// `word` is in lower case.
data Item { word: Text?, drawn: Length, real: Length }

pub type Stock { items: List<Item> }

pub fn Stock.new() -> Stock { Stock { items: [] } }

// A token's spelling won't do, since it's the same for P1 and P2, and keeps a capital such as Ä.
fn word_of(text: Str, token: Token) -> Text {
  if tokens.is_initials(text, token) { return token.spelling }
  unicode.fold_simple(text[token.start..token.end].trim_suffix("."))
}

fn words_in(text: Str, found: [Token]) -> Set<Text> {
  Set.of(found.filter(token => token.kind is :word).map(token => word_of(text, token)))
}

// Whether a word is among these, with or without a final "s".
fn is_among(word: Str, words: Set<Text>) -> Bool {
  words.has(word) or words.has("{word}s") or words.has(word.trim_suffix("s"))
}

// The real size of a part, or none if it isn't stock.
fn Stock.size_of(self, length: Length, has_word: fn(Str) -> Bool) -> Length? {
  @items.first_where(item => {
    item.drawn == length and (if item.word is some(word) { has_word(word) } else { true })
  })?.real
}

fn ends_own_words(token: Token) -> Bool { ends_phrase(token) or token.spelling is ":" | "+" | "=" }

// The words that lead up to the token `at`, without any label that has a colon.
fn words_before(line: [Token], at: Int) -> [Token] {
  line[(line[..at].find_last_where(ends_own_words) else -1) + 1..at]
}

// The words after a length can run on past its clause, if its total is set apart, or into a label,
// as in "90 mm (post to post: 270 mm)".
fn words_after(rest: [Token]) -> [Token] {
  end = rest.find_where(ends_own_words) else return rest
  label = rest[..end].find_where(token => token.spelling is "(" | "-" | "/")
  if rest[end].spelling == ":" and label is some(start) { rest[..start] } else { rest[..end] }
}

// The real size of each of a term's pieces, by its length and its own or its repeat's words.
pub fn Stock.sizes_for(self, text: Str, line: [Token], term: Term) -> List<Length?> {
  if @items.is_empty() { return List.filled(term.pieces.size, none) }
  (first, last) = (term.pieces[0], term.pieces[term.pieces.size - 1])
  of_repeat = words_in(text, words_before(line, term.span.first))
    .union(words_in(text, words_before(line, first.context.first)))
    .union(words_in(text, words_after(line[last.context.end..term.context.end])))
  term.pieces.map(piece => {
    own = words_in(text, words_before(line, piece.at))
      .union(words_in(text, words_after(line[piece.at + 1..piece.context.end])))
    @size_of(piece.length, word => is_among(word, own) or is_among(word, of_repeat))
  })
}

pub table Mistake | message: Str {
  bad_line        | "expected millimetres and inches, such as 140 = 5 1/2 or post 90 = 3 1/2"
  zero            | "a size can't be zero"
  far_apart       | "the two sizes are more than an inch apart"
}

pub data TableError { line: Int, mistake: Mistake }

// Reads "140" or "post 90".
fn parse_drawn(text: Str) -> (Text?, Length)? {
  found = tokens.split(text)
  word: Text? = match found {
    [_] => none
    [first, _] if first.kind is :word => word_of(text, first)
    else => return none
  }

  number = try number_at(found, found.size - 1)
  if number.unit is some(:cm | :m) { return none }
  length = number.length(:mm) catch _ { return none }
  (word, length)
}

fn parse_multiple(digits: Str, unit: Int) -> Length? {
  count = try Length.of(try digits.parse_digits(10))
  Length.of(try count.checked_mul(unit))
}

fn parse_fraction(text: Str) -> Length? {
  (numerator, some(denominator)) = text.cut('/') else return none
  fraction = try Fraction.of(try denominator.parse_digits(10))
  if fraction == 1 { none } else { parse_multiple(numerator, inch / fraction) }
}

fn parse_inches(text: Str) -> Length? {
  match text.trim().trim_suffix("\"").words().list() {
    [only] => parse_multiple(only, inch) else parse_fraction(only)
    [whole, fraction] =>
      Length.of((try parse_multiple(whole, inch)) + (try parse_fraction(fraction)))
    else => none
  }
}

fn parse_item(line: Str) -> Item {
  (left, some(right)) = line.cut('=') else fail Mistake.bad_line
  (word, drawn) = parse_drawn(left) else fail Mistake.bad_line
  real = parse_inches(right) else fail Mistake.bad_line
  if drawn == 0 or real == 0 { fail Mistake.zero }
  if (drawn - real).abs() > inch { fail Mistake.far_apart }
  Item { word, drawn, real }
}

// Reads lines such as "post 90 = 3 1/2". A line that starts with # is a comment.
pub fn parse_table(text: Str) -> Stock {
  var items = List<Item>()
  for index, line in text.trim_prefix("\u{feff}").lines() {
    if line.is_blank() or line.trim().starts_with("#") { continue }
    item = parse_item(line) catch mistake { fail TableError { line: index + 1, mistake } }
    items.push(item)
  }

  Stock { items }
}
