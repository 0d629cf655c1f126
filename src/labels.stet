// Tells a label or a heading that limits each part of a row or a chain, as "Max risers" does, from
// one that limits only its total, as "Max width" does.
import ./chains { Chain }
import ./cues { Cue }
import ./limits { Reading }
import ./phrases { ends_phrase, names_total, names_whole }
import ./shapes { Figure }
import ./targets
import ./tokens { Span, Token }
import ./vocabulary { ends_clause, is_plural, is_times, names_part }

fn erase_limits(edit words: [Token]) {
  for cue in cues.find(words) {
    for at in cue.span.first..cue.span.end { words[at].spelling = "" }
  }
}

// The words that aren't limit words.
pub fn names_in(words: [Token]) -> List<Text> {
  var rest = copy words
  erase_limits(edit rest)
  rest.retain(word => word.kind is :word and word.spelling is not "" | "no" | "not" | "of")
  rest.map(word => copy word.spelling).filter(word => not is_times(word))
}

// Whether a part after the first has a name, as in "board 140 + gap 5".
fn has_named_parts(tokens: [Token], chain: Chain) -> Bool {
  [first, .., last] = chain.terms else return false
  not names_in(tokens[first.span.end..last.span.end]).is_empty()
    or tokens[last.span.end..last.context.end].any(word => {
      names_part(word.spelling) and word.spelling != "each"
    })
}

// Where the first part's own words begin. Those of "Max risers 190 + 185" are a label, though it
// has no colon. Those of "min 5 + 140" and "min gap 5 + board 140" aren't.
pub fn first_own_word(tokens: [Token], chain: Chain) -> Int {
  term = chain.terms[0]
  lead = tokens[term.context.first..term.span.first]
  found = cues.find(lead)
  cue = found.last() else return term.context.first
  has_dash = any at in cue.span.end..lead.size {
    lead[at].spelling == "-" and lead[at - 1].end < lead[at].start
  }

  could_be_label = not targets.touches(lead, cue.span, Span.at(lead.size))
    or (cue.is_spacing() and found.size > 1)
    or lead.any(word => is_plural(word.spelling))
  is_label = has_dash or (could_be_label and not has_named_parts(tokens, chain))
  if is_label { term.span.first } else { term.context.first }
}

// Where the words before the token `at` begin, after any number, clause or colon.
fn after_colon(tokens: [Token], at: Int) -> Int {
  (tokens[..at].find_last_where(token => ends_phrase(token) or token.spelling == ":") else -1) + 1
}

// A figure, with any words that are a part's or a total's own and so are no label.
fn with_own_words(tokens: [Token], figure: Figure) -> Span {
  first = figure.span.first
  match figure.shape {
    :chain(chain) if chain.is_detached_row() => chain.span
    :chain(chain) if chain.stated_total is some(total) and total.at == first => Span {
      ..chain.context(),
      first: max(total.context.first, after_colon(tokens, first)),
    }
    :chain(chain) => Span { ..chain.context(), first: first_own_word(tokens, chain) }
    :total => {
      after = tokens[first + 1..].find_where(token => ends_phrase(token) or token.spelling == ":")
      Span { first: after_colon(tokens, first), end: first + 1 + (after else 0) }
    }
    else => figure.span
  }
}

// Whether a chain's limit is just its total's, as in "Max height: 5 + 5 mm" and "5 + 5 = 10 mm
// max". A total that's set apart takes no limit off the parts. `seen` is the line as the parts see
// it.
fn limits_only_total(tokens: [Token], seen: [Token], chain: Chain) -> Bool {
  if chain.has_total_apart() { return false }
  aside = tokens[chain.span.first].aside
  last = tokens[..chain.span.first].find_last_where(
    word => ends_phrase(word) and not word.is_aside_from(aside)
  )
  start = (last else -1) + 1
  own = chain.terms[0].context.first
  var end = if has_named_parts(tokens, chain) { own } else { chain.span.first }
  var has_own_limit = false
  if chain.stated_total is some(total) {
    // The words before a total that comes first are its own, as far back as a colon.
    if total.at == chain.span.first { end = after_colon(tokens, total.at) }
    has_own_limit =
      not cues.find(tokens[max(end, total.context.first)..total.context.end]).is_empty()
  }

  if cues.find(tokens[start..min(own, end)]).is_empty() {
    has_own_limit and cues.find(seen[start..end]).is_empty()
  } else {
    names_whole(tokens[start..end].filter(word => not word.is_aside_from(aside)))
  }
}

// The width of anything else may be each part's, as in "Max baluster width".
fn names_width_or_total(words: [Token]) -> Bool {
  names =
    names_in(words).filter(word => word is not "the" | "for" | "deck" | "stair" | "landing" | "row")
  names_total(words) or names == ["width"]
}

// Whether a label or a heading says "Max width" or "Max total", and puts no limit on anything else.
pub fn is_about_whole(words: [Token]) -> Bool {
  not words.any(word => names_part(word.spelling))
    and words
      .split_where(word => ends_clause(word.spelling) or word.spelling == ":")
      .all(clause => {
        found = cues.find(clause)
        found.is_empty()
          or (names_width_or_total(clause) and not found.any(cue => cue.is_spacing()))
      })
}

// A line as the parts of its rows and chains see it, which is without the limits of such labels.
fn seen_by_parts(tokens: [Token], found: [Figure]) -> List<Token> {
  var seen = copy tokens, start = 0
  for figure in found {
    if figure.is_lumber() { continue }
    end = match figure.shape {
      :chain(chain) => min(chain.span.first, first_own_word(tokens, chain))
      :total => figure.span.first
      else => start
    }

    // The rest of the last figure's clause is no label.
    while 0 < start < end and not ends_clause(tokens[start].spelling) { start += 1 }
    if start < end and is_about_whole(tokens[start..end]) { erase_limits(edit seen[start..end]) }
    start = figure.span.end
  }

  seen
}

// What a line says about the parts of its rows and chains, by their figures' spans.
pub data PartLimits {
  tokens: List<Token> = [],  // without the limits that are about a whole chain
  around: Map<Span, Reading> = Map(),
  before: Map<Span, Reading> = Map(),  // by just a label or a heading
}

pub fn PartLimits.new(line: [Token], found: [Figure], heading: [Cue]) -> PartLimits {
  tokens = seen_by_parts(line, found)
  lengths = found.filter(figure => not figure.is_lumber())
  seen = cues.find(tokens)
  around = limits.read(tokens, seen, lengths.map(figure => figure.span), heading)
  before =
    limits.read_before(tokens, seen, lengths.map(figure => with_own_words(line, figure)), heading)
  var parts = PartLimits { tokens }
  for index, figure in lengths {
    parts.around[figure.span] = around[index]
    parts.before[figure.span] = before[index]
  }

  parts
}

// Whether any limit is left around a chain's figure, once those about the whole are taken away.
pub fn PartLimits.has_limit(self, figure: Span) -> Bool {
  @around[figure].without_spacing() is not :plain
}

// The limit that a label or a heading puts on each part of a chain.
pub fn PartLimits.label_of(self, line: [Token], figure: Span, chain: Chain) -> Reading {
  // The label of "| Clearance | 2 @ 5 mm |" reaches the whole repeat, and not its size alone.
  if chain.is_detached_row() { return @around[figure].or_else(@before[figure]) }
  if not @has_limit(figure) or limits_only_total(line, @tokens, chain) { return :plain }
  if chain.is_row() { @around[figure] } else { @before[figure] }
}
