// Writes a command's result, unless that would destroy a file by mistake.
import io

// What a command writes: WKT, or a packed file.
pub type Content = text | parcels

spec fn is_packed(file: [u8]) -> Bool {
  file.size >= 5 and file.starts_with("PARC") and (file[4] == 1 or file[4] == 2)
}

spec fn is_file_with_bytes(stat: io.Stat?) -> Bool {
  stat is some(found) and found.kind is :file and found.size != 0
}

// Whether something may take the place of an ordinary file that has bytes.
spec fn may_replace(content: Content, file: [u8]) -> Bool {
  match content {
    :text => not is_packed(file)
    :parcels => is_packed(file)
  }
}

// Writes what `fill` adds, to standard output if there's no path.
pub fn write<E>(
  output: Path?,
  content: Content,
  fill: fn(fn([u8]) fails io.Error) fails E | io.Error,
) {
  claim never uses files except [files.read, io.save_or_print, fill]
  claim before io.save_or_print(saved, _) {
    if saved is some(path) {
      last io.stat(seen) returned stat and identical(seen, path) and every file: List<u8> {
        if is_file_with_bytes(stat) and io.holds(path.display(), file) { may_replace(content, file) }
      }
    }
  }

  io.save_or_print(output, fill)
}
