import system { FakeDisk }

with Fs, Disk, FileInfo, FileControl = FakeDisk.new()

test "an extract that only grows is refused too, ahead of any mistake in it" {
  second_line = each("2\tPOLYGON EMPTY", "2\tPOINT", "1\tPOLYGON EMPTY")
  io.save("in", "1\tPOLYGON EMPTY\n")
  file = io.open("in")
  expect while_unchanged(file, () => {
    io.append_lines("in", "{second_line}\n")
    read_extract(file, Dialect { is_numbered: true })
  }) fails io.Error { reason: :changed, .. }
}
