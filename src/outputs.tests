import file_details
import system { FakeDisk }

with Fs, Disk, FileInfo, FileControl = FakeDisk.new()

test "a file that another run saves while the draft is written is checked too" {
  (content, other) = each((Content.text, "PARC\u{1}"), (Content.parcels, "POLYGON EMPTY\n"))
  if each(false, true) { io.save("out", "") }
  file_details.make_symlink("out", "link")
  output: Path = if each(false, true) { "link" } else { "out" }
  expect write(output, content, add => {
    add("a draft")
    io.save("out", other)
  }) fails BadOutput.would_be_lost(_, _)

  expect io.read_text("out") == other and io.list_names(".") == ["link", "out"]
}
