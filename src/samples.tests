// Helpers for the tests that need a story to tell or to draw.
import ./choices { Choices }
import ./column
import ./story { Story }

pub fn story_of(file: Str, choices: Choices = Choices {}) -> Story {
  story.tell(column.read(file, choices))
}

// A row for each value, labeled r0, r1 and so on.
pub fn story_of_values(values: [i16?]) -> Story {
  rows = List.filled_by(values.size, at => "r{at},{values[at].map(value => "{value}") else ""}\n")
  story_of("k,v\n" + rows.join(""), Choices { values: "v", separator: :comma })
}
