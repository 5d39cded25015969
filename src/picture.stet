// The whole piece of linen, as an SVG file.
import markup
import ./dune
import ./story { Story }

const style: Html = """
  <style>
  text \{ font-family: "DejaVu Sans Mono", Menlo, "Liberation Mono", "Courier New", monospace; fill: #4a3018 }
  .caption \{ font-size: 11.5px; font-weight: bold; text-anchor: middle }
  </style>
  """

const linen: Html = """
  <pattern id="linen" width="6" height="6" patternUnits="userSpaceOnUse">
  <rect width="6" height="6" fill="#f3ead6"/>
  <path d="M0 .5H6M0 3.5H6M.5 0V6M3.5 0V6" stroke="#d9cbab" stroke-width=".6"/>
  <path d="M0 2H3M3 5H6M5 0V3M2 3V6" stroke="#fffaee" stroke-width="1.2"/>
  </pattern>
  """

pub fn embroider(story: Story) -> Text {
  scene = dune.plan(story)
  (width, height) = (scene.width(), scene.height())
  svg: Html = """
    <svg xmlns="http://www.w3.org/2000/svg" width="{width}" height="{height}" viewBox="0 0 {width} {height}">
    <title>{story.column.title}</title>
    {style}
    <defs>{linen}{dune.definitions()}</defs>
    <rect width="{width}" height="{height}" fill="url(#linen)"/>
    {scene.draw(story, width)}
    </svg>

    """
  svg.xml()
}
