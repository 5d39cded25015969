// Decides whether a save may go ahead, by looking at what's in its way.
import io
import system { Disk }

const picture_start = "<svg"
const letters = ascii_set("JOWZ_")
const mishap_letters = ascii_set("OWZ_")

// True if a save would replace nothing, or only this tool's own picture or letters.
pub fn is_safe(target: Path) -> Bool {
  found = io.stat(target) else return true
  if found.kind is not :file or found.size == 0 or is_stream(target) { return true }

  // A file that we may not read could hold anything.
  looks_like_ours(target) catch io.Error { reason: :denied, .. } { false }
}

// After `>> log`, /dev/stdout is a link to a file. A save doesn't follow such a link, and so
// doesn't replace that file: it writes to the stream.
fn is_stream(target: Path) -> Bool {
  io.stat_no_follow(target)?.kind == :link and Disk.save_target(target) is :same
}

// The file may be huge, so this stops reading as soon as it can tell.
fn looks_like_ours(target: Path) -> Bool {
  var file = io.reader(target)
  _ = file.fill(picture_start.size)
  if file.buffered().starts_with(picture_start) { return true }

  // The first line is one or more letters, and nothing else.
  while file.fill(1) > 0 and letters.has(file.buffered()[0]) { file.skip(1) }
  if file.position() == 0 { return false }
  if file.fill(1) > 0 and file.buffered()[0] != '\n' { return false }

  // Each later line begins with a mishap's letter and a space, and the rest of it is skipped.
  while file.read_until('\n') is not none and file.fill(2) > 0 {
    [letter, ' ', ..] = file.buffered() else return false
    if not mishap_letters.has(letter) { return false }
  }

  true
}
