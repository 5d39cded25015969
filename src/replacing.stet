// Decides whether a save may go ahead. There are three checks, and the first to refuse is reported:
// 1. The output isn't the file that was named as the input, under any name.
// 2. It doesn't hold the bytes that were read.
// 3. Anything that it does hold looks like this tool's own work.
//
// The first comes before the input is read. The others come last of all, just before the save, so
// data that can't be stitched is reported ahead of them.
import io
import system { Disk }

const picture_start = "<svg"
const letters = ascii_set("JOWZ_")
const mishap_letters = ascii_set("OWZ_")

pub type Refusal = is_input | not_our_output(name: Text)

pub fn Refusal.message(self) -> Text {
  match self {
    :is_input => "--out names the CSV file itself, or a copy of it"
    :not_our_output(name) =>
      "'{name}' doesn't look like this tool's output; remove it or choose another name"
  }
}

// With no path, the input or the output is a standard stream.
pub fn check_before_reading(input: Path?, output: Path?) {
  if input is some(source) and output is some(target) and io.is_same_file(source, target) {
    fail Refusal.is_input
  }
}

pub fn check_before_saving(input: [u8], output: Path?) {
  target = output else return
  if holds_input(target, input) { fail Refusal.is_input }
  if not is_replaceable(target) { fail Refusal.not_our_output(target.display()) }
}

// Standard input has no name to compare, so the file that it came from is known by its contents.
// One that we may not read is left for `is_replaceable` to refuse.
fn holds_input(target: Path, input: [u8]) -> Bool {
  io.stat(target) is some(found)
    and found.kind is :file
    and found.size == input.size
    and ((io.read(target) == input) catch io.Error { reason: :denied, .. } { false })
}

// True if a save would replace nothing, or only this tool's own picture or letters.
fn is_replaceable(target: Path) -> Bool {
  found = io.stat(target) else return true
  if found.kind is not :file or found.size == 0 or is_stream(target) { return true }

  // A file that we may not read could hold anything.
  looks_like_ours(target) catch io.Error { reason: :denied, .. } { false }
}

// After `>> log`, /dev/stdout is a link to a file. A save doesn't follow such a link, and so
// doesn't replace that file: it writes to the stream.
fn is_stream(target: Path) -> Bool {
  io.stat_no_follow(target)?.kind == :link and Disk.save_target(target) is :same
}

// The file may be huge, so this stops reading as soon as it can tell.
fn looks_like_ours(target: Path) -> Bool {
  var file = io.reader(target)
  _ = file.fill(picture_start.size)
  if file.buffered().starts_with(picture_start) { return true }

  // The first line is one or more letters, and nothing else.
  while file.fill(1) > 0 and letters.has(file.buffered()[0]) { file.skip(1) }
  if file.position() == 0 { return false }
  if file.fill(1) > 0 and file.buffered()[0] != '\n' { return false }

  // Each later line begins with a mishap's letter and a space, and the rest of it is skipped.
  while file.read_until('\n') is not none and file.fill(2) > 0 {
    [letter, ' ', ..] = file.buffered() else return false
    if not mishap_letters.has(letter) { return false }
  }

  true
}
