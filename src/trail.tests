import ./choices { Choices }
import ./reading { summary }

test "a mean has two more places than any number in the column needs" {
  (other, mean) = each(
    ("7", "0.33"),
    ("1200", "0.33"),
    ("0.000", "0.33"),
    ("$ -", "0.33"),
    ("1.50", "0.333"),
    ("25e-3", "0.33333"),
  )

  // The other number is in a month that leaves a dent.
  file = "k,v\n2026-01,1\n2026-01,0\n2026-01,0\n2026-02,{other}\n2026-02,\n"
  expect summary(file, Choices { grouping: Grouping { unit: :month, summary: :average } })
    == "v: 2026-01={mean} 2026-02="
}

test "a mean that rounds to zero has no sign" {
  file = "k,v\n2026-01,-1\n" + "2026-01,0\n".repeat(200)
  expect summary(file, Choices { grouping: Grouping { unit: :year, summary: :average } })
    == "v: 2026=0"
}
