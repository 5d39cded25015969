// The whole piece of linen, as an SVG file.
import markup
import ./banner
import ./dune
import ./lettering
import ./sampler { motif_size }
import ./story { Story }

// Room for two notes side by side, however few rows there are.
const min_inner_width = 900

const linen: Html = """
  <pattern id="linen" width="6" height="6" patternUnits="userSpaceOnUse">
  <rect width="6" height="6" fill="#f3ead6"/>
  <path d="M0 .5H6M0 3.5H6M.5 0V6M3.5 0V6" stroke="#d9cbab" stroke-width=".6"/>
  <path d="M0 2H3M3 5H6M5 0V3M2 3V6" stroke="#fffaee" stroke-width="1.2"/>
  </pattern>
  """

pub fn embroider(story: Story) -> Text {
  scene = dune.plan(story)
  inner_width = max(scene.width(), min_inner_width).round_up(motif_size)
  notes = sampler.notes(story, inner_width)

  // From the top down, with a band of the frame before and after the notes.
  divider = (motif_size + banner.height + scene.height()).round_up(motif_size)
  dune_top = divider - scene.height()
  notes_top = divider + motif_size
  height = notes_top + notes.height.round_up(motif_size) + motif_size
  width = inner_width + 2 * motif_size

  svg: Html = """
    <svg xmlns="http://www.w3.org/2000/svg" width="{width}" height="{height}" viewBox="0 0 {width} {height}">
    <title>{story.column.title}</title>
    {lettering.style_sheet}
    <defs>{linen}{dune.definitions()}{sampler.definitions()}</defs>
    <rect width="{width}" height="{height}" fill="url(#linen)"/>
    <g transform="translate({motif_size} {motif_size})">{banner.draw(story, inner_width)}</g>
    <g transform="translate({motif_size} {dune_top})">{scene.draw(story, inner_width)}</g>
    <g transform="translate({motif_size} {notes_top})">{notes.stitches}</g>
    {sampler.frame(width, height, divider)}
    </svg>

    """
  svg.xml()
}
