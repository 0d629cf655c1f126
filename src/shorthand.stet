// Initials, and abbreviations such as "ext.", whose dots usually come in the middle of a note.
part of tokens

// Reads initials such as "A.F.F" or "A. F. F" as one word. Their last dot is left, since it may be
// a full stop.
fn read_initials(text: Str, start: Size) -> Token? {
  if not text[start].is_letter() or text.get(start + 1) != '.' { return none }
  separator: Str = if text.get(start + 2) == ' ' { ". " } else { "." }
  var end = start + 1
  while text[end..].strip_prefix(separator) is some(rest) and rest.skip(0, letter) == 1 {
    if is_alphanumeric(first_char(rest[1..])) { break }

    // With spaces, the letter could begin something else, as in "grid A. O.C.".
    is_alone = rest[1..].starts_with(".") and not is_alphanumeric(first_char(rest[2..]))
    if separator == ". " and not is_alone { break }
    end += separator.size + 1
  }

  if end == start + 1 { return none }
  Token { kind: :word, spelling: text[start..end].replace(separator, "").lower_ascii(), start, end }
}

pub fn is_initials(text: Str, word: Token) -> Bool {
  word.kind is :word and word.spelling.size > 1 and text[word.start + 1] == '.'
}

// Where an abbreviation usually stands.
type Shorthand =
  | before_noun   // as in "ext. rail"
  | before_label  // as in "fig. A"
  | anywhere      // as in "typ. riser" and "5 mm typ."

fn shorthand_of(text: Str, word: Token) -> Shorthand? {
  match word.spelling {
    "eq" | "ext" | "int" | "galv" => :before_noun
    "fig" | "dwg" => :before_label
    "typ" => :anywhere
    _ if not is_initials(text, word) => none
    "pt" | "cca" | "spf" | "ss" | "hdg" => :before_noun  // These are materials.
    else => :anywhere
  }
}

fn is_determiner(word: Str) -> Bool { word is "a" | "an" | "the" | "no" | "each" | "any" | "all" }

// Whether a word joins on to those before it.
fn is_link_word(word: Str) -> Bool {
  word is "or" | "and" | "of" | "at" | "to" | "in" | "on" | "for" | "from" | "with" | "above"
    | "below" | "is" | "are" | "shall" | "must"
}

// A dot is judged by no more than this many tokens before it, which keeps a long line quick.
const tokens_judged = 8

// Whether a text begins with the rest of a repeat, as "deck boards @ 140" does.
fn starts_with_counted(text: Str) -> Bool {
  words = text[..text.find_in(end_of_part) else text.size].lower_ascii()
  words.replace("@", " @ ").words().list() is [.., noun, joiner]
    and (joiner == "@" or (joiner is "of" | "at" | "x" and noun.ends_with("s")))
}

// Whether the words so far can't be a whole note, as "post 90 mm + ext.", "(see N.B.C.", "14 eq."
// and "No 12 mm galv." can't. `lead` is those before the abbreviation.
fn is_unfinished(lead: [Token], rest: Str) -> Bool {
  sign = lead.last_where(token => token.kind is not :word)?.spelling else ""
  is_in_sum = match first_byte_in(rest, end_of_part) {
    some('+') => lead.any(token => token.spelling == "+")

    // "3 @ 190 mm typ. risers =" goes on, but "3 posts @ 900 mm typ. Rails =" doesn't.
    some('=') => lead is [.., count, at, _]
      and count.kind is :number(_)
      and at.spelling == "@"
      and cut_word(rest).0.ends_with("s")
    else => false
  }

  if sign is "(" | "+" | "@" or is_in_sum { return true }
  number = number_at(lead, lead.size - 1) else return false
  before = spelling_at(lead, lead.size - 2)
  if number.unit is not none {
    return is_determiner(before) or before is "for" | "in" | "on"
  }

  could_count = number.digits.size <= 2 or lead.get(lead.size - 2)?.kind is not some(:word)
  could_count and before != "@" and starts_with_counted(rest)
}

// Whether a text is too little to be a note, as "OR LESS", "HEIGHT MIN" and "MIN AT STAIRS" are.
fn is_fragment(text: Str) -> Bool {
  (first, more) = cut_word(text)
  (second, _) = cut_word(more)
  clause = text[..text.find_in(end_of_part) else text.size]
  is_short = clause.words().count() <= 2 and text.get(clause.size) is not some('0'..='9')
  if first == "at" and second is "least" | "most" { return is_short }
  if is_min_or_max(first) {
    is_shortened = clause.size == "min".size
    return is_link_word(second) or second == "(" or (is_short and not is_shortened)
  }

  is_link_word(first)
    or is_centres(first)
    or first == "apart"
    or second is "" | ";" | "|" | ")" | "+"
    or starts_with_lone_limit(more)
}

// Among capitals, a note that has its length ends at "5 MM TYP.", or before another note's "MIN".
fn ends_among_capitals(lead: [Token], shorthand: Shorthand, rest: Str) -> Bool {
  at = lead.find_last_where(token => token.kind is not :word) else return false
  number = number_at(lead, at) else return false
  if number.unit is none and is_times(spelling_at(lead, at - 1)) { return false }
  follows_length =
    shorthand is :anywhere and not lead[at..].any(token => is_link_word(token.spelling))
  (follows_length or is_min_or_max(cut_word(rest).0)) and not is_fragment(rest)
}

// Whether the last of these tokens is shorthand whose note goes on with `rest`.
fn is_shorthand_in_note(text: Str, before: [Token], rest: Str) -> Bool {
  word = before.last() else return false
  if word.spelling is "eg" | "ie" and is_initials(text, word) { return true }
  if rest.is_empty() { return false }
  lead = before[..before.size - 1].last_items(tokens_judged)
  previous = spelling_at(lead, lead.size - 1)

  // A lone letter is a grid's, unless it's a name's, as in "per J. Smith".
  could_be_name = text[word.start..word.end].bytes is ['A'..='Z'] | ['A'..='Z', '.', 'A'..='Z']
  if could_be_name and previous is "by" | "per" { return true }
  shorthand = shorthand_of(text, word) else return false
  if rest[0] is not 'A'..='Z' or is_unfinished(lead, rest) { return true }

  // A capitalized word begins a sentence, unless the abbreviation is capitalized too.
  is_capitalized = rest.bytes is [_, 'a'..='z', ..]
    or (shorthand is not :before_label and rest.bytes is ['A', ' ', 'a'..='z', ..])
  if is_capitalized and text[word.start..].bytes is not ['A'..='Z', 'a'..='z', ..] {
    opens_note = is_min_or_max(previous) and lead.get(lead.size - 2)?.kind is none | some(:symbol)
    return shorthand is not :before_label and (is_determiner(previous) or opens_note)
  }

  not ends_among_capitals(lead, shorthand, rest)
}

// Whether a line ends in the dot of shorthand that's no full stop. Before a capital, that takes a
// word that needs its noun, as "EXT." and "THE GALV." do.
pub fn ends_in_shorthand(above: Str, below: Str) -> Bool {
  text = above.strip_suffix(".") else return false
  words = split(text)
  [.., previous, word] = words else return false
  shorthand = shorthand_of(text, word) else return false
  needs_noun = word.spelling is "ext" | "int"
    or (shorthand is not :before_label and is_determiner(previous.spelling))
  needs_noun or first_char(below) is some('a'..='z')
}
