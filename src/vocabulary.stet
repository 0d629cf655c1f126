// The words and signs that several modules have to know. Each is given as its token's spelling,
// which is in lower case.
import ./tape { Rounding }

pub fn ends_sentence(spelling: Str) -> Bool { spelling is "." | "!" | "?" }

pub fn ends_clause(spelling: Str) -> Bool { spelling is "," | ";" | "|" or ends_sentence(spelling) }

pub fn is_times(spelling: Str) -> Bool { spelling is "x" | "by" | "*" }

// These two can have a dot after them.
pub fn is_short_min_or_max(word: Str) -> Bool { word is "min" | "max" }

pub table min_or_max(word: Str) -> Rounding? {
  "min" or "minimum" => :up
  "max" or "maximum" => :down
  else               => none
}

// Only these show where a note or an aside ends. cues.stet has the other ways to state a limit.
pub fn is_min_or_max(word: Str) -> Bool { min_or_max(word) is not none }

// These can have a dot after them, and never begin a note. "oc" is also how o.c. and c/c are
// spelled.
pub fn is_short_centres(word: Str) -> Bool { word is "oc" | "crs" | "ctrs" | "cts" }

// The ways to say "centres" in one word. cues.stet has the phrases, such as "on centre".
pub fn is_centres(word: Str) -> Bool { word is "centres" | "centers" or is_short_centres(word) }

pub fn is_plural(word: Str) -> Bool {
  word.ends_with("s") and word is not "as" | "is" | "plus" | "minus" | "less" | "across" | "gross"
}

// Whether a word says which way a length is measured.
pub fn is_extent(word: Str) -> Bool {
  word is "wide" | "high" | "deep" | "long" | "tall" | "thick" | "dia" | "w" | "h" | "d" | "l"
}

// Whether a word is about one part of a row or a chain, and not the whole.
pub fn names_part(word: Str) -> Bool {
  word.trim_suffix("s") is "riser" | "tread" | "going" | "step" | "span" | "gap" | "opening" | "bay"
    | "board" | "each" | "per"
}

// Whether a figure after this word may only describe something, as in "max span for 25 mm boards".
pub fn leads_to_description(word: Str) -> Bool {
  word is "for" | "from" | "with" | "between" | "using" | "on" | "onto" | "into" | "above" | "below"
    | "around" | "against"
}

// Whether a word makes a label of the number after it. After some, a large number is more likely to
// be a size, as in "Step 190 max".
pub table is_label_word(word: Str, is_small: Bool) -> Bool {
  "table" or "note" or "section" or "clause" or "article" or "appendix" | _ => true
  "figure" or "fig" or "detail" or "drawing" or "schedule" or "item" | _ => true
  "step" or "part" or "sheet" or "page" or "option" or "type" | true => true
  "deck" or "stair" or "level" or "zone" or "row" or "bay" | true => true
  _ | _ => false
}
