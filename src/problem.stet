// What a person has to look at. Each is reported as a warning.
pub type Problem =
  | unclear_number
  | out_of_range
  | unclear_limit
  | unclear_unit
  | parted_unit
  | too_fine
  | finer_fraction
  | unclear_count
  | unknown_lumber
  | unclear_lumber
  | unclear_chain
  | wrong_total
  | far_total
  | too_many_parts
  | drift
  | stock_misfit
  | stock_spacing
  | total_short(amount: Text)
  | total_long(amount: Text)

pub fn Problem.message(self) -> Text {
  match self {
    :unclear_number => "left as it is: the number could be read in more than one way"
    :out_of_range => "left as it is: the number has too many digits"
    :unclear_limit => "left as it is: it could be a minimum or a maximum"
    :unclear_unit => "left as it is: give each number its own unit"
    :parted_unit => "left as it is: put the number and its unit on one line"
    :too_fine => "left as it is: it needs marks finer than 1/64"
    :finer_fraction => "it needed a finer fraction than the shop's"
    :unclear_count => "left as it is: write 4 @ 5 m for a count, or 4 m x 5 m for a size"
    :unknown_lumber => "left as it is: it looks like a lumber size, and isn't in the lumber table"
    :unclear_lumber =>
      "left as it is: it could be two lumber sizes, so write a count as in 19 x 89x89"
    :unclear_chain =>
      "left as it is: write a chain as 140 + 5 mm, 3 @ 140 + 5 mm or 3 x (140 + 5) mm"
    :wrong_total => "left as it is: the parts don't add up to the stated total"
    :far_total => "left as it is: put the row's total on its line, as in 4 @ 190 = 760 mm"
    :too_many_parts => "left as it is: its repeats come to more than 100,000 parts"
    :drift => "its limits put a mark more than one step away from the plan's position"
    :stock_misfit => "left as it is: the stock doesn't fit"
    :stock_spacing => "the stock changes the spacing by more than 1/8\""
    :total_short(amount) => "with this stock, the total is {amount} short"
    :total_long(amount) => "with this stock, the total is {amount} long"
  }
}
