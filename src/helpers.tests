// Ways to convert a plan in a test, and check its warnings.
import ./plan { Shop }
import ./problem { Problem }

// Converts a plan that should give no warnings.
pub fn converted(text: Str, shop: Shop = Shop {}) -> Text {
  result = plan.convert(text, shop)
  expect result.warnings == []
  result.text
}

// The same, without the table of marks or any other line after the first.
pub fn first_line(text: Str, shop: Shop = Shop {}) -> Text { converted(text, shop).lines()[0] }

// Converts a plan that should be left as it is with one warning, and returns the reason.
pub fn refusal(text: Str, shop: Shop = Shop {}) -> Problem {
  result = plan.convert(text, shop)
  expect result.text == text
  expect result.warnings.size == 1
  result.warnings[0].problem
}

// Converts a plan that should give one warning, for this reason.
pub fn converted_despite(problem: Problem, text: Str, shop: Shop = Shop {}) -> Text {
  result = plan.convert(text, shop)
  expect result.warnings.map(warning => warning.problem) == [problem]
  result.text
}

// Shows how each figure of a plan with no warnings was rounded, as "up", "down" or "-".
pub fn directions(text: Str) -> Text {
  originals = converted(text).split(']').list()
  originals[..originals.size - 1]
    .map(original => {
      if original.ends_with(", up") {
        "up"
      } else if original.ends_with(", down") {
        "down"
      } else {
        "-"
      }
    })
    .join(" ")
}

pub fn problems_in(result: plan.Converted) -> List<Problem> {
  result.warnings.map(warning => warning.problem)
}

pub fn without_spaces(text: Str) -> Text { text.words().list().join("") }
