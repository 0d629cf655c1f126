// Reads what a line says around its chains. That's done once for them all, to keep a long line
// quick.
import ./chains { Chain }
import ./cues { Cue }
import ./headings { Heading }
import ./labels { PartLimits }
import ./limits { Reading }
import ./parts { Surroundings }
import ./shapes { Figure }
import ./tokens { Span, Token }

pub type Survey {
  tokens: [Token],
  parts: PartLimits = PartLimits {},
  beyond: Map<Span, Reading> = Map(),  // for each chain's figure, what's said outside its own words
  totals: Map<Int, Reading> = Map(),   // of the totals that are figures, by their tokens
  spacings: List<Span> = [],           // words such as "centres", in the order of their asides
  is_under_spacings: Bool = false,     // the heading has such a word
}

// `seen` is the line as the parts see it. A limit that isn't there is no part's own.
fn read_beyond_chains(
  tokens: [Token],
  seen: [Token],
  line_cues: [Cue],
  found: [Figure],
  heading: [Cue],
) -> Map<Span, Reading> {
  lengths = found.filter(figure => not figure.is_lumber())
  spans = lengths.map(figure => {
    :chain(chain) = figure.shape else return figure.span
    if chain.is_detached_row() { return chain.span }
    Span { first, end } = chain.context()
    is_own = seen[first..chain.span.first] == tokens[first..chain.span.first]
    Span { first: if is_own { first } else { chain.span.first }, end }
  })

  readings = limits.read(tokens, line_cues, spans, heading)
  Map.of_pairs(List.filled_by(lengths.size, index => (lengths[index].span, readings[index])))
}

// `readings` has one for each figure.
pub fn Survey.new(
  tokens: [Token],
  line_cues: [Cue],
  found: [Figure],
  readings: [Reading],
  heading: Heading,
) -> Survey {
  from tokens

  if not found.any(figure => figure.shape is :chain(_)) { return Survey { tokens } }
  var totals = Map<Int, Reading>()
  for index, figure in found {
    if figure.shape is :total { totals[figure.span.first] = readings[index] }
  }

  parts = PartLimits(tokens, found, heading.part_cues())
  beyond = read_beyond_chains(tokens, parts.tokens, line_cues, found, heading.cues)
  spacings = line_cues
    .filter(cue => cue.is_spacing())
    .map(cue => cue.span)
    .sorted_by(span => tokens[span.first].aside)
  is_under_spacings = heading.cues.any(cue => cue.is_spacing())
  Survey { tokens, parts, beyond, totals, spacings, is_under_spacings }
}

// Whether the words around a chain say that its parts are spacings.
fn Survey.is_spacing(self, chain: Chain) -> Bool {
  aside = @tokens[chain.span.first].aside
  end = @spacings.partition_point(cue => not @tokens[cue.first].is_aside_from(aside))
  @is_under_spacings
    or @spacings[..end].any(cue => cue.end <= chain.span.first or cue.first >= chain.span.end)
}

fn Survey.total_reading(self, chain: Chain) -> Reading {
  total = chain.stated_total else return :plain
  @totals.get(total.at) else :plain
}

// `reading` is that of the chain's figure.
pub fn Survey.around(self, figure: Span, chain: Chain, reading: Reading) -> Surroundings {
  Surroundings {
    // A detached row's words run on into its total's, and any "max" there may be its own.
    tokens: if chain.is_detached_row() { @tokens } else { @parts.tokens },
    reading,
    beyond: @beyond[figure],
    total: @total_reading(chain),
    label: @parts.label_of(@tokens, figure, chain),
    is_spacing: @parts.has_limit(figure) and @is_spacing(chain),
  }
}
