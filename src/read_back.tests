// Helpers for the tests that read back what was drawn.
import ./thread { Point }

// The text that follows each `marker`, up to the next one.
pub fn pieces_after(svg: Str, marker: Str) -> List<Str> {
  svg.split_text(marker).list()[1..].map(piece => piece)
}

pub fn number(text: Str) -> F64 { text.to_float() else panic("{text} is a number") }

// The first attribute that has this name.
pub fn attribute(element: Str, name: Str) -> F64 {
  number(pieces_after(element, " {name}=\"")[0].cut('"').0)
}

// Reads a pair such as "3 -4.5".
pub fn point(pair: Str) -> Point {
  [x, y] = pair.words().list() else panic("{pair} is a pair")
  Point(number(x), number(y))
}

// The first translation.
pub fn translation(element: Str) -> Point {
  point(pieces_after(element, "translate(")[0].cut(')').0)
}

// What's between the end of the first tag and the start of the next, with its apostrophes
// unescaped.
pub fn content(element: Str) -> Text {
  pieces_after(element, ">")[0].cut('<').0.replace("&#39;", "'")
}
