// What a person has to look at. Each is reported as a warning.
pub table Problem | message: Str {
  unclear_number  | "left as it is: the number could be read in more than one way"
  out_of_range    | "left as it is: the number has too many digits"
  unclear_limit   | "left as it is: it could be a minimum or a maximum"
}
