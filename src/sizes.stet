// Numbers that are joined by x: lumber sizes, measured sizes, and counts of either.
part of figures

fn starts_size(tokens: [Token], at: Int) -> Bool {
  is_times(spelling_at(tokens, at + 1)) and number_at(tokens, at + 2) is not none
}

// Whether a number could be the count in "12 x 3600 mm".
fn could_be_count(number: Number) -> Bool {
  number.unit is none and number.digits.to_int() is some(count) and count < 300
}

fn Run.part(self, first: Int, end: Int) -> Run {
  Run { first: @position(first), numbers: copy @numbers[first..end] }
}

// The cross-sections that the numbers at `index` and after it could be. With no unit they're in
// millimetres, even in "45 x 90 x 2.4 m", or else in the centimetres of a later number.
fn Run.sections_at(self, index: Int) -> List<Section> {
  (a, b) = (@numbers[index], @numbers[index + 1])
  var units: List<Unit> = [b.unit else :mm]
  if b.unit is none and @numbers.last()?.unit == :cm { units.push(:cm) }
  units.filter_map(unit => Section(a.length(unit), b.length(unit)) catch _ { return none })
}

fn is_sure_length(number: Number) -> Bool {
  length = number.length(:mm) catch _ { return false }
  length >= lumber.shortest_sure_length
}

spec fn is_listed(a: Number, b: Number, names: Names) -> Bool {
  b.unit is none | some(:mm)
    and a.length(:mm) returns first
    and b.length(:mm) returns second
    and names.get(Section(first, second)) is not none
}

// Finds the lumber size in a run. Returns which of the numbers it covers, and what to do with them.
fn Run.find_lumber(self, names: Names) -> (Int, Int, Shape)? {
  claim if result is some((first, end, :lumber(name))) {
    0 <= first
      and end == first + 2
      and end <= @numbers.size
      and is_name_for(name, @numbers[first], @numbers[first + 1], names)
  }

  // A size in millimetres that's in the table is always found.
  claim every index in 0..@numbers.size - 1 {
    if is_listed(@numbers[index], @numbers[index + 1], names) { result is some((_, _, :lumber(_))) }
  }

  for index in 0..@numbers.size - 1 {
    for section in @sections_at(index) {
      if names.get(section) is some(name) { return (index, index + 2, :lumber(name)) }
    }
  }

  for index in 0..@numbers.size - 1 {
    if not @sections_at(index).any(section => section.could_be_lumber()) { continue }

    // In 45x90x450 there's no telling which two are the name.
    var first = index, end = index + 2
    while first > 0 and not is_sure_length(@numbers[first - 1]) { first -= 1 }
    while end < @numbers.size and not is_sure_length(@numbers[end]) { end += 1 }
    return (first, end, :unreadable(:unknown_lumber))
  }

  none
}

// Reads a number beside a lumber size. With no unit, it's in millimetres, as in 38x140x3600.
fn Run.read_cut_length(self, index: Int) -> Shape {
  number = @numbers[index]
  is_millimetres = is_sure_length(number)
    or (number.digits.to_int() is some(300..=999) and not @numbers.any(other => other.unit == :cm))
  if number.unit is none and not is_millimetres { fail Problem.unclear_unit }
  :lengths([Measure { at: @position(index), length: number.length(:mm) }])
}

fn read_lumber(edit figures: List<Figure>, run: Run, first: Int, end: Int, size: Shape) {
  claim (old figures).is_prefix_of(figures)
  claim every figure in figures[(old figures).size..] {
    if figure.shape is :lumber(name) {
      size is :lumber(given)
        and given == name
        and figure.span.first == run.first + 2 * first
        and figure.span.end == run.first + 2 * end - 1
    }
  }

  has_length = run.numbers[end..].any(number => not could_be_count(number))
  for index, number in run.numbers {
    if index == first {
      figures.push(Figure { span: run.part(first, end).span(), shape: size })
    }

    if first <= index < end { continue }

    // The 250 of 38x89x250 may be a count or a length.
    if could_be_count(number) and (index < first or has_length) { continue }
    shape = run.read_cut_length(index) catch problem { Shape.unreadable(problem) }
    figures.push(Figure { span: run.part(index, index + 1).span(), shape })
  }
}

// Reads a size that isn't lumber, leaving out a count at either end.
fn Run.read_measured(self) -> Shape {
  end = @numbers.size - (if could_be_count(@numbers[@numbers.size - 1]) { 1 } else { 0 })
  if end == 0 or not could_be_count(@numbers[0]) { return @part(0, end).measure_all() }

  // 4 x 5 m may be a deck or four boards, and 18 x 1200 x 2400 mm may be one sheet or 18.
  if @numbers.get(1)?.unit != :mm { fail Problem.unclear_count }
  @part(1, end).measure_all()
}

// Whether a space comes between the number at `index` and the next.
fn Run.is_spaced_after(self, tokens: [Token], index: Int) -> Bool {
  at = @position(index)
  tokens[at].end < tokens[at + 1].start or tokens[at + 1].end < tokens[at + 2].start
}

fn Run.is_named_at(self, index: Int, names: Names) -> Bool {
  @sections_at(index).any(section => names.get(section) is not none)
}

// How many of a run's numbers are counts that spaces set apart from a lumber size, as in 19 x
// 89x89.
fn Run.counts_set_apart(self, tokens: [Token], names: Names) -> Int {
  for index in 0..@numbers.size - 1 {
    number = @numbers[index]
    if not @is_spaced_after(tokens, index) {
      is_lumber =
        @is_named_at(index, names) or @sections_at(index).any(section => section.could_be_lumber())

      // With no other length, that of "2400 x 38x89" comes first.
      is_length = index + 2 == @numbers.size and @numbers[..index].any(is_sure_length)
      return if is_lumber and not is_length { index } else { 0 }
    }

    if number.unit is not none or number.digits.to_int() is none { break }
  }

  0
}

// In 19 x 89 x 89 x 2400, the first number may be a count or a side.
fn Run.has_two_names(self, tokens: [Token], names: Names) -> Bool {
  @numbers.size >= 4
    and @is_spaced_after(tokens, 0) == @is_spaced_after(tokens, 1)
    and @is_named_at(0, names)
    and @is_named_at(1, names)
}

// Reads the size that starts with the number at `first`, and returns the token after it. If that
// number is a count that's set apart, it only passes over it.
fn read_size(edit figures: List<Figure>, tokens: [Token], first: Int, names: Names) -> Int {
  claim (old figures).is_prefix_of(figures)
  claim are_named_by_table(figures[(old figures).size..], tokens, names)

  run = read_run(tokens, first, at => is_times(spelling_at(tokens, at)))
  counts = run.counts_set_apart(tokens, names)
  if counts > 0 { return run.position(counts) }
  if run.has_two_names(tokens, names) {
    read_lumber(edit figures, run, 0, 3, :unreadable(:unclear_lumber))
  } else if run.find_lumber(names) is some((from, end, size)) {
    read_lumber(edit figures, run, from, end, size)
  } else if not run.numbers.all(number => number.unit is none and number.digits.size <= 2) {
    shape = run.read_measured() catch problem { Shape.unreadable(problem) }
    figures.push(Figure { span: run.span(), shape })
  }

  run.span().end
}
