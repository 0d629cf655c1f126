// Lists a chain's parts, and decides which of them are limits or stock, and whether its total is a
// limit.
//
// A spacing is a maximum by itself, but around a chain it only says what the parts are. So
// "centres" limits neither the parts nor the total, and the last mark lands on the plan's.
import ./chains { Chain, Piece, Term }
import ./cues
import ./labels
import ./layout { Part }
import ./limits { Reading }
import ./problem { Problem }
import ./stock { Stock }
import ./tape { Length, Rounding }
import ./tokens { Span, Token }

// What the rest of a line says about a chain.
pub data Surroundings {
  tokens: [Token],   // the line, as the chain's parts see it
  reading: Reading,  // by the words outside its figure
  beyond: Reading,   // by just those that aren't its end parts' own
  total: Reading,    // of its total, if that's a figure of its own
  label: Reading,    // of each part, by a label or a heading such as "Max risers"
  is_spacing: Bool,  // its parts are spacings, so any limit around it is on each of them
}

// The limits of a chain's pieces, term by term, and of its total.
data Readings { pieces: List<List<Reading>>, total: Reading }

// How a figure is limited by the words of `context` alone.
fn read_within(tokens: [Token], context: Span, figure: Span) -> Reading {
  inside = Span { first: figure.first - context.first, end: figure.end - context.first }
  words = tokens[context.first..context.end]
  limits.read(words, cues.find(words), [inside])[0]
}

// How the words around a term limit it, or else those inside it, as in "2 bays max @ (400 + 38)".
fn read_term(tokens: [Token], term: Term) -> Reading {
  around = read_within(tokens, term.context, term.span)
  if around is not :plain or term.pieces.size == 1 { return around }
  read_within(tokens, term.context, Span { ..term.span, first: term.pieces[0].context.first })
}

// A piece's name is its own one or two words. Any more are probably the sentence around the chain.
fn name_of(text: Str, tokens: [Token], piece: Piece) -> Text {
  words = tokens[piece.context.first..piece.context.end].filter(token => token.kind is :word)
  if words.size > 2 { "" } else { words.map(word => copy text[word.start..word.end]).join(" ") }
}

// Whether a repeat calls its parts spacings, as "3 spacings of 400" does. Centres don't count.
fn counts_spacings(tokens: [Token], term: Term) -> Bool {
  words = tokens[term.span.first..term.span.end]
  cues.find(words).any(cue => cue.is_spacing() and not cue.is_centres)
}

// Whether a chain is a row whose size has no limit but a word such as "centres".
fn is_row_at_centres(tokens: [Token], chain: Chain, size: Reading) -> Bool {
  size.is_spacing() and chain.is_row() and not counts_spacings(tokens, chain.terms[0])
}

// The limit that each piece's own words give it, term by term. It's none if they only say that the
// chain is of spacings: the last word of "400 + 400 + 400 mm centres" isn't about one part alone.
fn read_pieces(text: Str, tokens: [Token], chain: Chain) -> List<List<Reading?>> {
  pieces = chain.terms.flat_map(term => term.pieces)

  // The "Min spacing" of "Min spacing 50 + 50 mm o.c." names no part.
  title = tokens[chain.terms[0].context.first..labels.first_own_word(tokens, chain)]
  has_names = pieces.count(piece => not name_of(text, tokens, piece).is_empty()) > 1
    and not cues.find(title).any(cue => cue.is_spacing())
  List.filled_by(chain.terms.size, index => {
    term = chain.terms[index]
    outer = read_term(tokens, term)
    is_at_end = index == 0 or index == chain.terms.size - 1
    term.pieces.map(piece => {
      // All the words of "3 clearances of 5 mm" are about its one piece.
      context = if term.pieces.size == 1 { term.context } else { piece.context }
      reading = read_within(tokens, context, Span.at(piece.at)).or_else(outer)
      is_around_chain = reading.is_spacing() and reading == outer and is_at_end and not has_names
      if is_around_chain or is_row_at_centres(tokens, chain, reading) {
        none
      } else {
        some(reading)
      }
    })
  })
}

// The label's limit, if it suits pieces whose own are these. "Minimum sizes" isn't about spacings,
// which are never minimums unless they're called so.
fn Surroundings.label_for(self, own: [Reading?]) -> Reading {
  if @label.rounding() == :up and own.has(none) { :plain } else { @label.without_spacing() }
}

// Where a heading limits the other parts, the "min" of "min 5 + 190 mm" isn't the total's.
fn Surroundings.is_first_parts_own(self, own: [Reading?], label: Reading) -> Bool {
  label is not :plain
    and @beyond.rounding() == label.rounding()
    and own[0] is not some(:plain)
    and own.has(some(:plain))
    and (@reading == own[0] or @reading is :unclear)
}

// The limit on the whole of a chain, if the words around it read as `outer`. A spacing doesn't
// count, since "board spacing: 140 + 5 + 140 mm" is no maximum.
fn Surroundings.read_whole(self, chain: Chain, outer: Reading) -> Reading {
  first = chain.terms[0]
  reading: Reading = match outer {
    // The word of "clearance 5 + board 140 mm" only names a part.
    :implied(_) if @beyond != outer => :plain

    // The words of "min 10 + 140 + 10 mm max" and of "max width: min 10 + 140 mm" don't disagree,
    // since the first part has its own.
    :unclear if read_within(@tokens, first.context, first.span) is :stated(_) => @beyond
    else => outer
  }

  if reading is :unclear { fail Problem.unclear_limit }
  reading.without_spacing()
}

// Reads a chain that has a plus or an equals sign. Those split its words among its parts and its
// total, and what's said around the chain goes to any that have no limit of their own.
fn read_sum(text: Str, chain: Chain, around: Surroundings) -> Readings {
  by_term = read_pieces(text, around.tokens, chain)
  own = by_term.flat_map(term => term)
  label = around.label_for(own)
  outer = if around.is_first_parts_own(own, label) { around.beyond } else { around.reading }
  whole = around.read_whole(chain, outer)
  shared = label.or_else(if around.is_spacing { whole } else { :plain })

  var total = if outer.is_spacing() { around.total.without_spacing() } else { around.total }
  if total is :plain and chain.stated_total is some(stated) {
    total = read_within(around.tokens, stated.context, Span.at(stated.at)).without_spacing()
  }

  Readings {
    pieces: by_term.map(term => term.map(reading => (reading else :plain).or_else(shared))),
    total: total.or_else(whole),
  }
}

// A detached row has no sign to split its words, so its size and its total keep the limits that
// they have as figures of their own.
fn read_detached_row(row: Chain, around: Surroundings) -> Readings {
  size = around.label

  // A limit that the size doesn't have, such as "Max width", is the total's.
  whole = around.reading.or_else(around.beyond)
  total = around.total.or_else(if whole == size { :plain } else { whole })

  // The "max" of "400 mm o.c. max (800 mm total)" has been read as the total's, but may be the
  // size's.
  Span { first, end } = row.terms[0].context
  has_max = cues.find(around.tokens[first..end]).any(cue => cue.is_stated and cue.rounding is :down)
  if is_row_at_centres(around.tokens, row, size) and not has_max {
    Readings { pieces: [[:plain]], total: total.without_spacing() }
  } else {
    Readings { pieces: [[size]], total }
  }
}

fn rounding_of(reading: Reading) -> Rounding { reading.rounding() else fail Problem.unclear_limit }

// `real` is the size that the stock table has for the part. A part with a limit is never stock.
fn part_of(length: Length, rounding: Rounding, real: Length?) -> Part {
  Part { length, rounding, stock: if rounding is :nearest { real } else { none } }
}

// A chain's parts with each repeat written out, their names, and how its total is rounded.
pub data Parts { parts: List<Part> = [], names: List<Text> = [], rounding: Rounding }

pub fn read(text: Str, chain: Chain, around: Surroundings, stock: Stock) -> Parts {
  is_detached = chain.is_detached_row()
  readings = if is_detached {
    read_detached_row(chain, around)
  } else {
    read_sum(text, chain, around)
  }

  var expanded = Parts { rounding: rounding_of(readings.total) }
  for index, term in chain.terms {
    real_sizes = stock.sizes_for(text, around.tokens, term)
    var parts = List<Part>(), names = List<Text>()
    for at, piece in term.pieces {
      parts.push(part_of(piece.length, rounding_of(readings.pieces[index][at]), real_sizes[at]))

      // The words after a detached row's size run on into its total's.
      names.push(if is_detached { "" } else { name_of(text, around.tokens, piece) })
    }

    for _ in 0..term.count {
      expanded.parts.extend(parts)
      expanded.names.extend(names)
    }
  }

  expanded
}
