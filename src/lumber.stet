// The shop's table of lumber names. A name isn't a measurement: a 38x89 is a 2x4, though it
// measures 1 1/2" by 3 1/2".
import ./tape { Length, millimetre }
import ./tokens { number_at, spelling_at }

// A cross-section, which is the same whichever side the plan gives first.
pub type Section { thickness: Length, width: Length }

pub fn Section.new(a: Length, b: Length) -> Section {
  Section { thickness: min(a, b), width: max(a, b) }
}

// Two sizes share a name only if they have the same two sides.
pub proof fn sections_match(a: Length, b: Length, c: Length, d: Length) {
  claim (Section(a, b) == Section(c, d)) == ((a == c and b == d) or (a == d and b == c))
}

// No lumber is this wide, so a side of this size is a length.
pub const shortest_sure_length = 1000 * millimetre

// Whether a size that isn't in the table might still be a name, and so mustn't be converted.
pub fn Section.could_be_lumber(self) -> Bool {
  @thickness < 300 * millimetre
    and 15 * millimetre <= @width < shortest_sure_length
    and @width <= 25 * @thickness
}

pub type Names { by_section: Map<Section, Text> }

pub fn Names.new() -> Names {
  // No name is built in.
  claim every section: Section { result.get(section) is none }

  Names { by_section: Map() }
}

pub fn Names.get(self, section: Section) -> Text? { @by_section.get(section) }

pub table Mistake | message: Str {
  bad_line        | "expected a size and its name, such as 38x89 = 2x4"
  two_names       | "this size already has a different name"
}

pub data TableError { line: Int, mistake: Mistake }

fn parse_section(text: Str) -> Section? {
  found = tokens.split(text)
  if found.size != 3 or spelling_at(found, 1) != "x" { return none }
  (a, b) = (try number_at(found, 0), try number_at(found, 2))
  unit = b.unit else :mm
  Section(a.length(unit), b.length(unit)) catch _ { return none }
}

// Whether a line of a table gives this name to this size.
spec fn gives_name(line: Str, section: Section, name: [u8]) -> Bool {
  (size, some(written)) = line.cut('=') else return false
  not line.trim().starts_with("#") and parse_section(size) == section and written.trim() == name
}

// Whether `names` has what a line of a table gives, if that's anything.
spec fn is_heeded(line: Str, names: Names) -> Bool {
  if line.is_blank() or line.trim().starts_with("#") { return true }
  (size, some(written)) = line.cut('=') else return false
  parse_section(size) is some(section)
    and names.by_section.get(section) is some(name)
    and written.trim() == name
}

// Reads lines such as "38x89 = 2x4". A line that starts with # is a comment.
pub fn parse_table(text: Str) -> Names {
  spec rows = text.trim_prefix("\u{feff}").lines()

  // The names are exactly those that the table's lines give.
  claim if succeeds {
    every section, name in result.by_section {
      any row in rows { gives_name(row, section, name) }
    }
  }

  claim if succeeds {
    every row in rows { is_heeded(row, result) }
  }

  var names = Names()
  for index, line in text.trim_prefix("\u{feff}").lines() {
    invariant every row in rows[..index] { is_heeded(row, names) }

    if line.is_blank() or line.trim().starts_with("#") { continue }
    bad_line = TableError { line: index + 1, mistake: :bad_line }
    (size, some(written)) = line.cut('=') else fail bad_line
    section = parse_section(size) else fail bad_line
    name = written.trim()
    if name.is_empty() { fail bad_line }
    if names.by_section.get_or_insert(section, name) != name {
      fail TableError { line: index + 1, mistake: :two_names }
    }
  }

  names
}
