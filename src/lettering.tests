import ./read_back { attribute, number, pieces_after }

test "a line beyond ASCII has the length of as many monospace columns" {
  style = each(Style.all)
  size = number(pieces_after(style_sheet.xml(), ".{style.name} \{ font-size: ")[0].cut('p').0)
  (text, columns) = each(("Umsätze", 7.0), ("東京都", 6.0), ("e\u{301}", 1.0))
  drawn = line(text, style, 0, 0).xml()
  expect (attribute(drawn, "textLength") - 0.6 * size * columns).abs() <= 0.05
}

test "the characters that are said to fit a room do" (room: u16, style: Style) {
  expect F64(style.columns_in(room)) * 0.6 * style.size <= F64(room)
}

expect Style.all.map(style => style.columns_in(1260)) == [180, 140, 140, 114, 63]
