// Works out whether a "no", a "not" or a ban turns a comparison round.
part of cues

fn says_needed(word: Str) -> Bool {
  word is "need" | "needs" | "needed" | "required" | "necessary"
}

fn is_negation(tokens: [Token], at: Int) -> Bool {
  // "Not required under 600 mm" forbids nothing.
  if spelling_at(tokens, at) == "not" and says_needed(spelling_at(tokens, at + 1)) { return false }
  match spelling_at(tokens, at) {
    "not" | "never" | "cannot" | "nor" | "avoid" | "nothing" => true

    // "No. 2 pine" and "12 no. joists" are numbers.
    "no" => number_at(tokens, at + 1) is none and tokens[at].end - tokens[at].start == "no".size
    else => false
  }
}

// Whether a "not" elsewhere in a sentence turns a comparison round.
type Negation =
  | absent
  | sure
  | spent  // by a comparison right after it, as in "not less than"
  | spent_before_comma
  | doubtful      // as in "No gap between post and wall over" and "No nails and gaps under"
  | beyond_comma  // as in "No gap, hole or slot over" and "No nails, boards over"

// What's left of a negation on the other side of a word.
fn Negation.past(self, spelling: Str) -> Negation {
  if spelling is ";" | "|" | "but" or ends_sentence(spelling) { return :absent }
  match self {
    :sure | :doubtful if spelling == "," => :beyond_comma
    :sure if spelling == "and" or says_needed(spelling) => :doubtful
    :spent if spelling == "," => :spent_before_comma
    :spent if spelling == "or" => :doubtful
    :spent_before_comma if spelling == "or" => :beyond_comma
    else => self
  }
}

// The word before a token, leaving out "to" and "be".
fn word_before(tokens: [Token], at: Int) -> Int {
  tokens[..at].find_last_where(token => token.spelling is not "to" | "be") else -1
}

fn is_ban(tokens: [Token], at: Int) -> Bool {
  match tokens[at].spelling {
    "prohibited" | "forbidden" | "unacceptable" | "avoided" | "rejected" => true
    "allowed" | "permitted" | "acceptable" | "accepted" | "used" =>
      is_negation(tokens, word_before(tokens, at))
    else => false
  }
}

// Whether a token can be in "wider than 5 mm or over 8 mm deep are not", just before "allowed".
// After any other, the ban may be about something else.
fn leads_to_ban(token: Token) -> Bool {
  word = token.spelling
  token.kind is :number(_)
    or comparison(word) is not none
    or is_extent(word)
    or word.starts_with("exceed")
    or word is "than" | "or" | "<" | ">" | "above" | "below" | "within"
    or word is "is" | "isn" | "are" | "aren" | "must" | "mustn" | "shall" | "should" | "may"
      | "cannot" | "not" | "never" | "to" | "be"
}

// For each token, whether it's negated by later words such as "are not allowed".
fn find_bans(tokens: [Token]) -> List<Negation> {
  var bans = List.filled(tokens.size, Negation.absent), ban: Negation = :absent
  for at, token in reverse tokens {
    if ban is :sure and not leads_to_ban(token) { ban = :doubtful }
    ban = if is_ban(tokens, at) { :sure } else { ban.past(token.spelling) }
    bans[at] = ban
  }

  bans
}

// Whether words in brackets are about something new, as "wider than" and "with rails" aren't.
fn starts_subject(tokens: [Token], at: Int) -> Bool {
  spelling_at(tokens, at) is not "with" | "and"
    and comparison_at(tokens, at, is_negated: true) is none
}

// The latest round brackets in a line.
data Brackets {
  outside: Negation = :absent,  // what held when they opened
  has_own_not: Bool = false,    // as in "screws (not nails)", whose "not" stays inside
}

// Follows the latest "no" or "not" along a line.
data Negator {
  negation: Negation = :absent,
  has_turned: Bool = false,  // it turned the last comparison round
  brackets: Brackets = Brackets {},
}

// Moves past a token that's in no cue. `found` has the cues before it.
fn Negator.pass_token(edit self, tokens: [Token], at: Int, found: [Cue]) {
  if is_negation(tokens, at) {
    @negation = :sure
    @brackets.has_own_not = spelling_at(tokens, at - 1) == "("
  } else if tokens[at].spelling == "(" {
    @open_brackets(tokens, at, found)
  } else if tokens[at].spelling == ")" {
    @close_brackets()
  } else {
    @negation = @negation.past(tokens[at].spelling)
  }

  if @negation is :absent { @has_turned = false }
}

fn Negator.open_brackets(edit self, tokens: [Token], at: Int, found: [Cue]) {
  @brackets.outside = @negation

  // The "no" of "No gap over 5 mm (rail higher than 1 m)" has its figure already.
  has_figure = @has_turned and found.last() is some(cue) and cue.number_beside(tokens) is not none
  if has_figure and @negation is :sure and starts_subject(tokens, at + 1) { @negation = :spent }
}

fn Negator.close_brackets(edit self) {
  if @brackets.has_own_not or (@has_turned and @brackets.outside is :sure) {
    @negation = @brackets.outside
  }

  @brackets.has_own_not = false
}

// Moves past a comparison. Returns how it's negated, or none if no "not" reaches it.
fn Negator.pass_comparison(edit self, tokens: [Token], cue: Cue) -> Negation? {
  before = word_before(tokens, cue.span.first)
  is_after_or = spelling_at(tokens, before) == "or"

  // "Not less than 5 mm or more than 8 mm" negates both. After a comma, only ", or" is sure to.
  is_linked =
    is_after_or and (@negation is not :beyond_comma or spelling_at(tokens, before - 1) == ",")
  if @has_turned and is_linked { @negation = :sure }

  // "No gaps of 5 mm or more" is negated, but "guard with no gaps 900 mm or more" isn't.
  if @negation is :sure and cue.side is :earlier { @negation = :doubtful }

  reaching = @negation
  @has_turned = reaching is :sure
  if @has_turned and (is_negation(tokens, before) or is_after_or) { @negation = :spent }
  if reaching is :sure | :doubtful | :beyond_comma { reaching } else { none }
}
