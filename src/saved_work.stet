// Reads the submissions, which another program may be changing.
import io

const byte_order_mark = "\u{feff}"
const chunk_size = 1 << 16

// Calls `handle` with each line of one version of the file. If the file is rewritten before the
// last line has been handled, this fails with `changed`. Adding to it or replacing it is harmless.
pub fn each_line(path: Path, handle: fn([u8])) {
  file = io.open(path)
  opened = file.stat()
  if opened.kind is not :file { return file.into_reader().each_line(line => handle(line)) }

  // It's read to its end, since a rewrite can push old lines past the size that it had. That's not
  // left to `read_all`, which starts again after a change, and may then get half of the new
  // version.
  var source = List<u8>()
  while file.read_more(source.size, edit source) {}
  if source.size < opened.size { fail file.error(:changed) }

  for line in (source.strip_prefix(byte_order_mark) else source).split('\n') {
    handle(line.strip_suffix("\r") else line)
  }

  // This comes last, so that it also sees a slow rewrite that had begun before the file was read.
  if not starts_with(file, source) { fail file.error(:changed) }
}

fn starts_with(file: io.File, expected: [u8]) -> Bool {
  var at = 0
  for chunk in expected.chunks(chunk_size) {
    if file.read_exact(at, chunk.size) != chunk { return false }
    at += chunk.size
  }

  true
}
