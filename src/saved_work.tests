import system { FakeDisk }

with Fs, Disk, FileInfo, FileControl = FakeDisk.new()

test "a file that's emptied as it's read isn't taken for one that was added to" {
  Fs.write_file("work", "one\ntwo\n")
  Disk.read_at_yielding.answer_next(:ok(0))  // `cp` has emptied it, and then fills it again.
  expect each_line("work", _ => {}) fails io.Error { reason: :changed, .. }
}

test "a change to any part of a long file is noticed, up to its last line" {
  var source = concat(["a".repeat(2 * chunk_size), "\nlast"])
  Fs.write_file("work", source)
  source[each(0, chunk_size - 1, chunk_size, source.size - 1)] = 'b'
  expect each_line("work", line => if line == "last" {
    Fs.write_file("work", source)
  }) fails io.Error { reason: :changed, .. }
}
