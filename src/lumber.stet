// The shop's table of lumber names. A name isn't a measurement: a 38x89 is a 2x4, though it
// measures 1 1/2" by 3 1/2".
import ./tape { Length, millimetre }
import ./tokens { number_at, spelling_at }

// A cross-section, which is the same whichever side the plan gives first.
pub type Section { thickness: Length, width: Length }

pub fn Section.new(a: Length, b: Length) -> Section {
  Section { thickness: min(a, b), width: max(a, b) }
}

// No lumber is this wide, so a side of this size is a length.
pub const shortest_sure_length = 1000 * millimetre

// Whether a size that isn't in the table might still be a name, and so mustn't be converted.
pub fn Section.could_be_lumber(self) -> Bool {
  @thickness < 300 * millimetre
    and 15 * millimetre <= @width < shortest_sure_length
    and @width <= 25 * @thickness
}

pub type Names { by_section: Map<Section, Text> }

pub fn Names.new() -> Names { Names { by_section: Map() } }

pub fn Names.get(self, section: Section) -> Text? { @by_section.get(section) }

pub table Mistake | message: Str {
  bad_line        | "expected a size and its name, such as 38x89 = 2x4"
  two_names       | "this size already has a different name"
}

pub data TableError { line: Int, mistake: Mistake }

fn parse_section(text: Str) -> Section? {
  found = tokens.split(text)
  if found.size != 3 or spelling_at(found, 1) != "x" { return none }
  (a, b) = (try number_at(found, 0), try number_at(found, 2))
  unit = b.unit else :mm
  Section(a.length(unit), b.length(unit)) catch _ { return none }
}

// Reads lines such as "38x89 = 2x4". A line that starts with # is a comment.
pub fn parse_table(text: Str) -> Names {
  var names = Names()
  for index, line in text.trim_prefix("\u{feff}").lines() {
    if line.is_blank() or line.trim().starts_with("#") { continue }
    bad_line = TableError { line: index + 1, mistake: :bad_line }
    (size, some(written)) = line.cut('=') else fail bad_line
    section = parse_section(size) else fail bad_line
    name = written.trim()
    if name.is_empty() { fail bad_line }
    if names.by_section.get_or_insert(section, name) != name {
      fail TableError { line: index + 1, mistake: :two_names }
    }
  }

  names
}
