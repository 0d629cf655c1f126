// A figure is one or more of a line's numbers that are converted together.
import ./chains { Chain }
import ./problem { Problem }
import ./tape { Length }
import ./tokens { Span }

// The number at a token, and the length that it stands for.
pub data Measure { at: Int, length: Length }

pub type Shape =
  | lengths(List<Measure>)  // one length, or several that share a limit, as in "400 or 600 mm max"
  | range(low: Measure, high: Measure)
  | lumber(name: Text)
  | chain(Chain)  // with plus signs, or a row of equal parts
  | total         // one that's set apart from its chain, but is converted or left with it
  | unreadable(Problem)

pub data Figure { span: Span, shape: Shape }

// All of a figure's tokens. The span of a detached row is only its size.
pub fn Figure.full_span(self) -> Span {
  if @shape is :chain(chain) { chain.span } else { @span }
}

// A lumber name isn't rounded, so it can't be a limit.
pub fn Figure.is_lumber(self) -> Bool {
  @shape is :lumber(_) | :unreadable(:unknown_lumber | :unclear_lumber)
}

// The figure that a token is in. The figures have to be in order.
pub fn figure_at(found: [Figure], at: Int) -> read Figure? {
  figure = try found.get(found.partition_point(earlier => earlier.span.end <= at))
  if figure.span.first <= at { figure } else { none }
}
