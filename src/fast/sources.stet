// Reads the stream in a packed file a little at a time, so that it's never held whole.
import crc
import io
import /src/label_coding
import /src/labels { Labels }
import /src/packed { checksum_size, header_size, labels_size_width }
import ./giving_up { GaveUp }

pub type Source {
  // The stream's next bytes are at `at` in the file, and it ends at `end`.
  at: Size,
  end: Size,
  checksum: u32,
}

// Reads all that comes before the stream, and returns any labels too. It gives up at any damage or
// failure. The plain code then reads the file whole, and finds out what's wrong.
pub fn open(file: io.File) -> (Source, Labels?) fails GaveUp {
  size = file.size() catch _ { fail GaveUp {} }
  var source = Source { at: 0, end: Size.of(size - checksum_size) else fail GaveUp {}, checksum: 0 }

  version = packed.version_of(source.next_bytes(file, header_size)) else fail GaveUp {}
  if version is :unlabeled { return (source, none) }

  labels_size = Size.of(source.next_bytes(file, labels_size_width).load_le64(0)) else fail GaveUp {}
  labels = label_coding.decode(source.next_bytes(file, labels_size)) else fail GaveUp {}
  (source, labels)
}

fn Source.next_bytes(edit self, file: io.File, count: Size) -> List<u8> fails GaveUp {
  var bytes = List<u8>()
  @add_to(file, count, edit bytes)
  if bytes.size < count { fail GaveUp {} }
  bytes
}

// Adds up to `count` more bytes of the stream to `input`.
pub fn Source.add_to(edit self, file: io.File, count: Size, edit input: List<u8>) fails GaveUp {
  had = input.size
  input.grow_by(min(count, @end - @at), 0)
  read_exactly(file, @at, edit input[had..])
  @checksum = crc.crc32(@checksum, input[had..])
  @at += input.size - had
}

pub fn Source.is_empty(self) -> Bool { @at == @end }

// Fails unless the whole stream has been read, and has the file's checksum.
pub fn Source.finish(self, file: io.File) fails GaveUp {
  if @at < @end or bytes_at(file, @end, checksum_size).le32(0) != @checksum { fail GaveUp {} }
}

fn bytes_at(file: io.File, at: Size, count: Size) -> List<u8> fails GaveUp {
  var bytes = List.filled(count, u8(0))
  read_exactly(file, at, edit bytes)
  bytes
}

fn read_exactly(file: io.File, at: Size, edit into: [u8]) fails GaveUp {
  count = file.read_at(at, edit into) catch _ { fail GaveUp {} }
  if count < into.size { fail GaveUp {} }
}
