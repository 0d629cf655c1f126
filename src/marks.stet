// Converts a chain, and writes the table of marks to make from its first end.
import unicode
import ./chains { Chain, Piece, Term }
import ./cues
import ./division
import ./edits { Edit, Note, beside, note_for }
import ./labels
import ./layout { Layout, Part }
import ./limits { Reading }
import ./problem { Problem }
import ./sharing
import ./stock { Stock }
import ./tape { Length, Rounding, Tape, millimetre }
import ./tokens { Span, Token }

pub data Marked { edits: List<Edit>, total: Edit?, table: Text, problems: List<Problem> }

// What the rest of a line says about a chain.
pub data Surroundings {
  reading: Reading,  // by the words outside its first and last numbers
  beyond: Reading,   // by just those that aren't its end parts' own
  total: Reading,    // of its total, if that's a figure of its own
  label: Reading,    // of each part, by a label or a heading such as "Max risers"
  is_spacing: Bool,  // its parts are spacings, so any limit around it is on each of them
}

// How a figure is limited by the words of `context` alone.
fn read_within(tokens: [Token], context: Span, figure: Span) -> Reading {
  inside = Span { first: figure.first - context.first, end: figure.end - context.first }
  limits.read(tokens[context.first..context.end], [inside])[0]
}

// How the words around a term limit it, or else those inside it, as in "2 bays max @ (400 + 38)".
fn read_term(tokens: [Token], term: Term) -> Reading {
  around = read_within(tokens, term.context, term.span)
  if around is not :plain or term.pieces.size == 1 { return around }
  read_within(tokens, term.context, Span { ..term.span, first: term.pieces[0].context.first })
}

// A piece's name is its own one or two words. Any more are probably the sentence around the chain.
fn label(text: Str, tokens: [Token], piece: Piece) -> Text {
  words = tokens[piece.context.first..piece.context.end].filter(token => token.kind is :word)
  if words.size > 2 { "" } else { words.map(word => copy text[word.start..word.end]).join(" ") }
}

data Parts { parts: List<Part> = [], labels: List<Text> = [] }

// Whether a repeat calls its parts spacings, as "3 spacings of 400" does. Centres don't count.
fn counts_spacings(tokens: [Token], term: Term) -> Bool {
  words = tokens[term.span.first..term.span.end]
  cues.find(words).any(cue => cue.is_spacing() and not cue.is_centres)
}

// The limit that each piece's own words give it, term by term. It's none if they only say that the
// chain is of spacings: the last word of "400 + 400 + 400 mm centres" isn't about one part alone.
fn read_pieces(text: Str, tokens: [Token], chain: Chain) -> List<List<Reading?>> {
  pieces = chain.terms.flat_map(term => term.pieces)

  // The "Min spacing" of "Min spacing 50 + 50 mm o.c." names no part.
  title = tokens[chain.terms[0].context.first..labels.first_own_word(tokens, chain)]
  is_labeled = pieces.count(piece => not label(text, tokens, piece).is_empty()) > 1
    and not cues.find(title).any(cue => cue.is_spacing())
  List.filled_by(chain.terms.size, index => {
    term = chain.terms[index]
    outer = read_term(tokens, term)
    is_at_end = index == 0 or index == chain.terms.size - 1
    term.pieces.map(piece => {
      // All the words of "3 clearances of 5 mm" are about its one piece.
      context = if term.pieces.size == 1 { term.context } else { piece.context }
      inner = read_within(tokens, context, Span.at(piece.at))
      reading = if inner is :plain { outer } else { inner }
      is_about_chain = reading is :implied(:down)
        and ((reading == outer and is_at_end and not is_labeled)
          or (chain.is_row() and not counts_spacings(tokens, term)))
      if is_about_chain { none } else { some(reading) }
    })
  })
}

// `real` is the size that the stock table has for the part. A part with a limit is never stock.
fn part_of(length: Length, rounding: Rounding, real: Length?) -> Part {
  Part { length, rounding, stock: if rounding is :nearest { real } else { none } }
}

// Lists a chain's parts, with each repeat written out. `shared` is for those with no limit of
// their own.
fn expand(
  text: Str,
  tokens: [Token],
  chain: Chain,
  own: [List<Reading?>],
  shared: Reading,
  stock: Stock,
) -> Parts {
  var expanded = Parts {}
  for index, term in chain.terms {
    real_sizes = stock.sizes_for(text, tokens, term)
    var once = Parts {}
    for position, piece in term.pieces {
      reading = own[index][position] else :plain
      rounding = (if reading is :plain { shared } else { reading }).rounding()
        else fail Problem.unclear_limit
      once.parts.push(part_of(piece.length, rounding, real_sizes[position]))
      once.labels.push(label(text, tokens, piece))
    }

    for _ in 0..term.count {
      expanded.parts.extend(once.parts)
      expanded.labels.extend(once.labels)
    }
  }

  expanded
}

// The limit that the words around a chain put on it. A spacing doesn't count, since
// "board spacing: 140 + 5 + 140 mm" is no maximum.
fn outer_rounding(tokens: [Token], chain: Chain, around: Surroundings) -> Rounding {
  first = chain.terms[0]
  reading: Reading = match around.reading {
    // The word of "clearance 5 + board 140 mm" only names a part.
    :implied(_) if around.beyond != around.reading => :plain

    // The words of "min 10 + 140 + 10 mm max" and of "max width: min 10 + 140 mm" don't disagree,
    // since the first part has its own.
    :unclear if read_within(tokens, first.context, first.span) is :stated(_) => around.beyond
    else => around.reading
  }

  if reading is :implied(:down) { return :nearest }
  reading.rounding() else fail Problem.unclear_limit
}

fn total_rounding(tokens: [Token], chain: Chain, outer: Rounding, apart: Reading) -> Rounding {
  if apart is not :plain { return apart.rounding() else fail Problem.unclear_limit }
  total = chain.stated_total else return outer
  own = read_within(tokens, total.context, Span.at(total.at))
  if own is :plain | :implied(:down) { return outer }
  own.rounding() else fail Problem.unclear_limit
}

fn in_millimetres(length: Int) -> Text {
  decimals = (length % millimetre).zero_pad(6)
  "{"{length / millimetre}.{decimals}".without_trailing_zeros()} mm"
}

fn note_of(part: Part) -> Note {
  if part.stock is none { note_for(part.rounding) } else { :stock }
}

fn write_table(
  chain: Chain,
  expanded: Parts,
  laid_out: Layout,
  rounding: Rounding,
  tape: Tape,
) -> Text {
  var rows: List<List<Text>> = [["part", "size", "mark from start"]], position = 0
  for at, part in expanded.parts {
    position = if chain.has_rounded_size() {
      division.shown_position(at + 1, expanded.parts.size, chain.whole)
    } else {
      position + part.length
    }

    rows.push([
      "{at + 1} {expanded.labels[at]}".trim_end(),
      beside(tape.show(laid_out.sizes[at]), in_millimetres(part.length), note_of(part)),
      beside(tape.show(laid_out.marks[at]), in_millimetres(position), :plain),
    ])
  }

  rows.push([
    "total",
    beside(tape.show(laid_out.total), in_millimetres(position), note_for(rounding)),
  ])
  unicode.format_table(rows, [])
}

// Each term becomes the sum of its parts, so that the line adds up as the table does.
fn edit_terms(
  tokens: [Token],
  chain: Chain,
  parts: [Part],
  sizes: [Int],
  tape: Tape,
) -> List<Edit> {
  var changes = List<Edit>(), first = 0
  for term in chain.terms {
    end = first + term.count * term.pieces.size
    is_uniform = parts[first..end].all(part => note_of(part) == note_of(parts[first]))
    note: Note = if is_uniform { note_of(parts[first]) } else { :plain }
    changes.push(Edit(tokens, term.span, tape.show(sizes[first..end].sum()), note))
    first = end
  }

  changes
}

data Placed { tape: Tape, laid_out: Layout, warning: Problem? }

fn place_as_drawn(parts: [Part], whole: Length, rounding: Rounding, shop_tape: Tape) -> Placed {
  (tape, laid_out) = layout.fit(parts, whole, rounding, shop_tape) else fail Problem.too_fine
  has_drifted = layout.has_drifted(parts, whole, laid_out.marks, tape)
  Placed { tape, laid_out, warning: if has_drifted { :drift } else { none } }
}

fn place_with_stock(parts: [Part], whole: Length, rounding: Rounding, shop_tape: Tape) -> Placed {
  fitted = sharing.fit(parts, whole, rounding, shop_tape) else fail Problem.stock_misfit

  // A total misses only if no part has a share, so there's one warning at most.
  warning: Problem? = if fitted.excess < 0 {
    :total_short(fitted.tape.show(-fitted.excess))
  } else if fitted.excess > 0 {
    :total_long(fitted.tape.show(fitted.excess))
  } else if fitted.changes_spacing {
    :stock_spacing
  } else {
    none
  }

  Placed { tape: fitted.tape, laid_out: fitted.layout, warning }
}

// `rounding` is the total's.
fn mark_out(
  tokens: [Token],
  chain: Chain,
  expanded: Parts,
  rounding: Rounding,
  shop_tape: Tape,
) -> Marked {
  require chain.has_rounded_size() or chain.whole == expanded.parts.sum(part => part.length)

  Placed { tape, laid_out, warning } = if expanded.parts.any(part => part.stock is not none) {
    place_with_stock(expanded.parts, chain.whole, rounding, shop_tape)
  } else if chain.has_rounded_size() {
    parts = expanded.parts.map(part => division.strictest(part, expanded.parts.size, chain.whole))
    place_as_drawn(parts, chain.whole, rounding, shop_tape)
  } else {
    place_as_drawn(expanded.parts, chain.whole, rounding, shop_tape)
  }

  var problems = List<Problem>()
  if tape != shop_tape { problems.push(:finer_fraction) }
  if warning is some(problem) { problems.push(problem) }
  Marked {
    edits: edit_terms(tokens, chain, expanded.parts, laid_out.sizes, tape),
    total: chain.stated_total.map(
      total => Edit(tokens, Span.at(total.at), tape.show(laid_out.total), note_for(rounding))
    ),
    table: write_table(chain, expanded, laid_out, rounding, tape),
    problems,
  }
}

pub fn convert(
  text: Str,
  tokens: [Token],
  chain: Chain,
  around: Surroundings,
  shop_tape: Tape,
  stock: Stock,
) -> Marked {
  own = read_pieces(text, tokens, chain)
  readings = own.flat_map(term => term)

  // "Minimum sizes" isn't about spacings, which are never minimums unless they're called so.
  has_label = around.label is not :plain | :implied(:down)
    and not (around.label.rounding() == :up and readings.has(none))

  // Where a heading limits the other parts, the "min" of "min 5 + 190 mm" isn't the total's.
  is_first_parts_own = has_label
    and around.beyond.rounding() == around.label.rounding()
    and readings[0] is not some(:plain)
    and readings.has(some(:plain))
    and (around.reading == readings[0] or around.reading is :unclear)
  reading = if is_first_parts_own { around.beyond } else { around.reading }
  outer = outer_rounding(tokens, chain, Surroundings { ..around, reading })
  shared: Reading = if has_label {
    around.label
  } else if around.is_spacing {
    :carried(outer)
  } else {
    :plain
  }

  is_centres = reading is :implied(:down) and around.total == reading
  rounding = total_rounding(tokens, chain, outer, if is_centres { :plain } else { around.total })
  expanded = expand(text, tokens, chain, own, shared, stock)
  mark_out(tokens, chain, expanded, rounding, shop_tape)
}

// Converts a row whose length and total have each been read as a figure of its own.
pub fn convert_row(
  text: Str,
  tokens: [Token],
  row: Chain,
  size: Reading,
  total: Reading,
  shop_tape: Tape,
  stock: Stock,
) -> Marked {
  term = row.terms[0]

  // As with an equals sign, "centres" alone limits neither the parts nor the total. The "max" of
  // "400 mm o.c. max (800 mm total)" has been read as the total's, but may be the parts'.
  has_max = cues.find(tokens[term.context.first..term.context.end])
    .any(cue => cue.is_stated and cue.rounding is :down)
  is_centres = size is :implied(:down) and not (has_max or counts_spacings(tokens, term))
  [some(each_part), some(whole)] = [size, total].map(reading => {
    if is_centres and reading is :implied(:down) {
      Reading.plain.rounding()
    } else {
      reading.rounding()
    }
  }) else fail Problem.unclear_limit

  part = part_of(term.pieces[0].length, each_part, stock.sizes_for(text, tokens, term)[0])
  expanded = Parts { parts: List.filled(term.count, part), labels: List.filled(term.count, "") }
  mark_out(tokens, row, expanded, whole, shop_tape)
}
