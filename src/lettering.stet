// Text that's set in type, as SVG.
import markup
import unicode
import ./thread

// `size` is the font's size in `style_sheet`.
pub table Style | size: F64 {
  caption       | 11.5
  heading       | 14.0
  cause         | 14.0
  remark        | 18.0
  title         | 32.0
}

pub const style_sheet: Html = """
  <style>
  text \{ font-family: "DejaVu Sans Mono", Menlo, "Liberation Mono", "Courier New", monospace; fill: #4a3018 }
  .caption \{ font-size: 11.5px; font-weight: bold; text-anchor: middle }
  .heading \{ font-size: 14px; font-weight: bold; fill: #2b4a80 }
  .cause \{ font-size: 14px }
  .remark \{ font-size: 18px; font-style: italic; text-anchor: middle }
  .title \{ font-size: 32px; font-weight: bold; text-anchor: middle; fill: #c92f36 }
  </style>
  """

// The width of a monospace character, as a share of the font's size.
const character_width = 0.6

// How many characters fit across `room`. Each is given whole pixels, so there's a little to spare.
pub fn Style.columns_in(self, room: Int) -> Int {
  room / ((@size * character_width).ceil().to_int() else panic("a font's size is finite"))
}

// Beyond ASCII, a viewer may fall back on a font of any width. So such a line is squeezed or
// stretched to the length that it would have in monospace, which is the room that it was given.
pub fn line(text: Str, style: Style, x: Int, y: Int) -> Html {
  if text.is_ascii() {
    return "<text class=\"{style}\" x=\"{x}\" y=\"{y}\">{text}</text>"
  }

  length = thread.number(F64(unicode.display_width(text)) * style.size * character_width)
  """
    <text class="{style}" x="{x}" y="{y}" textLength="{length}" lengthAdjust="spacingAndGlyphs">{text}</text>
    """
}
