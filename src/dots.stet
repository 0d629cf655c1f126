// Tells the dot of an abbreviation, which is part of its word, from a full stop.
part of tokens

// What an abbreviation does in its note, which decides whether the note can end with it.
type Role =
  | qualifier   // goes with a figure, as in "Max. span 3 m" and "5 mm min."
  | noun        // often ends a sentence, as "post ht." does
  | adjective   // comes before a noun, as in "ext. rail"
  | reference   // comes before a label, as in "fig. A"
  | remark      // can stand anywhere, as in "typ. riser" and "900 mm A.F.F."
  | connective  // never ends a sentence

// All the known abbreviations. To add one, put it here and in README.md. `has_dots` says that it's
// written as initials.
fn listed_roles(word: Str, has_dots: Bool) -> List<Role> {
  match word {
    _ if is_short_min_or_max(word) or is_short_centres(word) => [:qualifier]
    "approx" | "no" | "dia" | "nom" | "incl" => [:qualifier]
    "ht" | "hgt" | "dist" | "clr" | "thk" | "horiz" | "vert" | "diam" | "ctr" => [:noun]
    "eq" | "ext" | "int" | "galv" => [:adjective]
    "pt" | "cca" | "spf" | "ss" | "hdg" if has_dots => [:adjective]  // These are materials.
    "fig" | "dwg" => [:reference]
    "typ" => [:qualifier, :remark]
    "eg" | "ie" if has_dots => [:connective]

    // These are the halves of an "e.g." that isn't read as one word, as when a line break parts
    // them.
    "e" | "g" => [:qualifier]
    else => []
  }
}

// Initials can be a remark even if they aren't listed.
fn roles_of(text: Str, word: Token) -> List<Role> {
  has_dots = is_initials(text, word)
  var roles = listed_roles(word.spelling, has_dots)
  if has_dots and not roles.has(:reference) { roles.push_unique(:remark) }
  roles
}

const end_of_part = ascii_set("0123456789+=.,;|")
const end_of_phrase = ascii_set_where(c => c is '0'..='9' | 'A'..='Z' | ',' | ';' | '|')

fn first_byte_in(text: Str, set: AsciiSet) -> u8? { text[try text.find_in(set)] }

// The spelling of a text's first word or symbol, and what follows that and its dot.
fn cut_word(text: Str) -> (Text, Str) {
  if text.is_empty() { return ("", text) }
  word = read_word_or_symbol(text, 0)
  (word.spelling, text[word.end..].trim_prefix(".").trim_start())
}

fn starts_with_lone_limit(text: Str) -> Bool {
  (word, rest) = cut_word(text)
  is_min_or_max(word) and first_char(rest) is none | some(',' | ';' | '|' | ')' | '+')
}

// Whether a text can only be the rest of a sentence, as "+ 5 mm", "o.c." and a lone "MAX." are.
fn is_continuation(text: Str) -> Bool {
  if starts_with_lone_limit(text) { return true }
  (word, rest) = cut_word(text)
  if is_short_min_or_max(word) and text.starts_with("{word}.") {
    return first_byte_in(rest, end_of_phrase) is not some('0'..='9')
  }

  word is "+" | "=" | "@" | "," | ":"
    or is_short_centres(word)
    or (word == "x" and leading_digits(rest) > 0)
    or (listed_roles(word, has_dots: false).any(role => role is :qualifier | :noun)
      and starts_with_lone_limit(rest))
}

fn is_determiner(word: Str) -> Bool { word is "a" | "an" | "the" | "no" | "each" | "any" | "all" }

// Whether a word joins on to those before it.
fn is_link_word(word: Str) -> Bool {
  word is "or" | "and" | "of" | "at" | "to" | "in" | "on" | "for" | "from" | "with" | "above"
    | "below" | "is" | "are" | "shall" | "must"
}

// Whether a text begins with the rest of a repeat, as "deck boards @ 140" does.
fn starts_with_counted(text: Str) -> Bool {
  words = text[..text.find_in(end_of_part) else text.size].lower_ascii()
  words.replace("@", " @ ").words().list() is [.., noun, joiner]
    and (joiner == "@" or (joiner is "of" | "at" | "x" and noun.ends_with("s")))
}

// Whether the words so far can't be a whole note, as "post 90 mm + ext.", "(see N.B.C.", "14 eq."
// and "No 12 mm galv." can't. `lead` is those before the abbreviation.
fn is_unfinished(lead: [Token], rest: Str) -> Bool {
  sign = lead.last_where(token => token.kind is not :word)?.spelling else ""
  is_in_sum = match first_byte_in(rest, end_of_part) {
    some('+') => lead.any(token => token.spelling == "+")

    // "3 @ 190 mm typ. risers =" goes on, but "3 posts @ 900 mm typ. Rails =" doesn't.
    some('=') => lead is [.., count, at, _]
      and count.kind is :number(_)
      and at.spelling == "@"
      and cut_word(rest).0.ends_with("s")
    else => false
  }

  if sign is "(" | "+" | "@" or is_in_sum { return true }
  number = number_at(lead, lead.size - 1) else return false
  before = spelling_at(lead, lead.size - 2)
  if number.unit is not none {
    return is_determiner(before) or before is "for" | "in" | "on"
  }

  could_count = number.digits.size <= 2 or lead.get(lead.size - 2)?.kind is not some(:word)
  could_count and before != "@" and starts_with_counted(rest)
}

// Whether a text is too little to be a note, as "OR LESS", "HEIGHT MIN" and "MIN AT STAIRS" are.
fn is_fragment(text: Str) -> Bool {
  (first, more) = cut_word(text)
  (second, _) = cut_word(more)
  clause = text[..text.find_in(end_of_part) else text.size]
  is_short = clause.words().count() <= 2 and text.get(clause.size) is not some('0'..='9')
  if first == "at" and second is "least" | "most" { return is_short }
  if is_min_or_max(first) {
    is_shortened = clause.size == "min".size
    return is_link_word(second) or second == "(" or (is_short and not is_shortened)
  }

  is_link_word(first)
    or is_centres(first)
    or first == "apart"
    or second is "" | ";" | "|" | ")" | "+"
    or starts_with_lone_limit(more)
}

// Among capitals, a note that has its length ends at "5 MM TYP.", or before another note's "MIN".
fn ends_among_capitals(lead: [Token], role: Role, rest: Str) -> Bool {
  at = lead.find_last_where(token => token.kind is not :word) else return false
  number = number_at(lead, at) else return false
  if number.unit is none and is_times(spelling_at(lead, at - 1)) { return false }
  follows_length = role is :remark and not lead[at..].any(token => is_link_word(token.spelling))
  (follows_length or is_min_or_max(cut_word(rest).0)) and not is_fragment(rest)
}

// What's around a dot.
data Dot {
  text: Str,
  lead: [Token],     // all that comes before `word`
  word: read Token,  // the token right before the dot
  rest: Str,         // the text after the dot and any spaces
}

fn Dot.previous(self) -> Str { spelling_at(@lead, @lead.size - 1) }

fn Dot.is_before_capital(self) -> Bool { @rest.get(0) is some('A'..='Z') }

fn Dot.looks_like_full_stop(self) -> Bool {
  @is_before_capital() and @text[@word.start] is 'a'..='z'
}

// A lone letter is a grid's, unless it's a name's, as in "per J. Smith".
fn Dot.is_in_name(self) -> Bool {
  @text[@word.start..@word.end].bytes is ['A'..='Z'] | ['A'..='Z', '.', 'A'..='Z']
    and @previous() is "by" | "per"
    and not @rest.is_empty()
}

// Any word can be shortened on the way from a limit to its figure, as in "Max. cantil. 600 mm".
fn Dot.is_between_limit_and_figure(self) -> Bool {
  @word.kind is :word
    and is_short_min_or_max(@previous())
    and @text[..@word.start].trim_end().ends_with(".")
    and number_at(@lead, @lead.size - 2) is none
    and not @is_before_capital()
}

// A qualifier ends a note only after its figure, as in "5 mm min. Boards" but not "Max. Span".
fn Dot.goes_on_after_qualifier(self) -> Bool {
  if not @is_before_capital() or number_at(@lead, @lead.size - 1) is none { return true }
  if @looks_like_full_stop() { return false }

  // A chain goes on, as in "5 mm MIN. GAP + 90 mm MAX. BAY = 95 mm".
  match first_byte_in(@rest, end_of_part) {
    some('+') => true
    some('=') =>
      @lead[..@lead.size - 1].last_where(other => other.kind is not :word)?.spelling == "+"
    else => false
  }
}

// Looking no further back than this keeps a long line quick.
const tokens_judged = 8

// An abbreviation that has no figure ends a note only if each side of it could be a whole one.
fn Dot.is_in_one_note(self, role: Role) -> Bool {
  if @rest.is_empty() { return false }
  lead = @lead.last_items(tokens_judged)
  if not @is_before_capital() or is_unfinished(lead, @rest) { return true }

  // A capitalized word begins a sentence, unless the abbreviation is capitalized too.
  is_capitalized = @rest.bytes is [_, 'a'..='z', ..]
    or (role is not :reference and @rest.bytes is ['A', ' ', 'a'..='z', ..])
  if is_capitalized and @text[@word.start..].bytes is not ['A'..='Z', 'a'..='z', ..] {
    opens_note =
      is_min_or_max(@previous()) and lead.get(lead.size - 2)?.kind is none | some(:symbol)
    return role is not :reference and (is_determiner(@previous()) or opens_note)
  }

  not ends_among_capitals(lead, role, @rest)
}

fn Dot.goes_on_after(self, role: Role) -> Bool {
  match role {
    :qualifier => @goes_on_after_qualifier()
    :noun => not @looks_like_full_stop() and @goes_on_after_qualifier()
    :adjective | :reference | :remark => @is_in_one_note(role)
    :connective => true
  }
}

// Whether a token is a dot that only shortens the word before it, and doesn't end its sentence.
fn is_abbreviation_dot(text: Str, token: Token, before: [Token]) -> Bool {
  if token.spelling != "." { return false }
  word = before.last() else return false
  dot = Dot { text, lead: before[..before.size - 1], word, rest: text[token.end..].trim_start() }
  (word.kind is not :symbol and is_continuation(dot.rest))
    or dot.is_in_name()
    or dot.is_between_limit_and_figure()
    or roles_of(text, word).any(role => dot.goes_on_after(role))
}

// Whether a line ends in the dot of an adjective, a reference or a remark, and that's no full stop.
// Before a capital, that takes a word that needs its noun, as "EXT." and "THE GALV." do.
pub fn ends_in_abbreviation(above: Str, below: Str) -> Bool {
  text = above.strip_suffix(".") else return false
  words = split(text)
  [.., previous, word] = words else return false
  roles = roles_of(text, word)
  if not roles.any(role => role is :adjective | :reference | :remark) { return false }
  needs_noun = word.spelling is "ext" | "int"
    or (not roles.has(:reference) and is_determiner(previous.spelling))
  needs_noun or first_char(below) is some('a'..='z')
}
