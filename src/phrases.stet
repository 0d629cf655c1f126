// The words around a figure, and whether they call it a total, a height or the like.
import ./tokens { Span, Token, spelling_at }
import ./vocabulary { ends_clause, names_part }

pub fn ends_phrase(token: Token) -> Bool { token.kind is :number(_) or ends_clause(token.spelling) }

// A span's tokens, and those on each side as far as another number or the end of the clause.
pub fn phrase(tokens: [Token], span: Span) -> [Token] {
  before = tokens[..span.first].find_last_where(ends_phrase) else -1
  after = tokens[span.end..].find_where(ends_phrase) else (tokens.size - span.end)
  tokens[before + 1..span.end + after]
}

pub fn names_total(words: [Token]) -> Bool {
  any at, word in words {
    word.spelling.starts_with("total")
      or word.spelling is "tot" | "overall" | "altogether" | "sum"
      or (word.spelling == "in" and spelling_at(words, at + 1) == "all")
  }
}

// A total on another line has to have one of these words.
pub fn mentions_total(line: Str) -> Bool {
  lower = line.lower_ascii()
  lower.contains("total") or lower.contains("overall")
}

pub type Dimension = height | run | width | depth | length

table dimension(word: Str) -> Dimension? {
  "rise" or "rises" or "risers" or "height" or "high" or "tall" => :height
  "run" or "going" or "goings" or "treads"    => :run
  "width" or "wide" or "across"               => :width
  "depth" or "deep" or "thickness" or "thick" => :depth
  "length" or "long" or "span"                => :length
  else                                        => none
}

pub fn dimension_of(words: [Token]) -> Dimension? {
  words.filter_map(word => dimension(word.spelling)).last()
}

// Whether a label is about the whole of a row, as "width" is and "riser height" isn't.
pub fn names_whole(words: [Token]) -> Bool {
  names_total(words)
    or (dimension_of(words) is not none and not words.any(word => names_part(word.spelling)))
}
