// The packed file: a signature, a version, the stream of walks and a checksum.
import crc
import ./cutting
import ./numbers { Reader, Writer }
import ./survey { Extract }
import ./walks { Decoded }

pub const signature = "PARC"
pub const version = u8(1)
const header_size = signature.size + 1
pub const checksum_size = 4

pub table Refusal | message: Str {
  not_packed      | "this isn't a packed parcel file"
  unknown_version | "the file is damaged, or has a version that this program doesn't know"
  bad_checksum    | "the file is damaged or incomplete: its checksum is wrong"
  malformed       | "the file is damaged: it doesn't describe a set of parcels"
}

// The user may keep only the packed file, so it's unpacked and compared before it's handed over.
pub fn pack(extract: Extract) -> List<u8> {
  claim unpacks_to(result, extract)

  file = encode(extract)
  if not unpacks_to(file, extract) { panic("the packed file doesn't unpack to the same parcels") }
  file
}

fn unpacks_to(file: [u8], extract: Extract) -> Bool {
  unpacked = unpack(file) catch _ { return false }
  unpacked == extract
}

fn encode(extract: Extract) -> List<u8> {
  var writer = Writer.new()
  walks.write(cutting.cut(extract), edit writer)
  with_checksum(concat([signature, [version], writer.finish()]))
}

pub fn with_checksum(take bytes: List<u8>) -> List<u8> {
  bytes.put_le32(crc.crc32(0, bytes))
  bytes
}

pub fn unpack(file: [u8]) -> Extract { decode(file).network.to_extract() }

pub fn decode(file: [u8]) -> Decoded fails Refusal {
  var reader = Reader.new(checked_stream(file))
  decoded = walks.read(edit reader) catch _ { fail :malformed }
  if not reader.is_at_end() { fail :malformed }
  decoded
}

// Returns what lies between the header and the checksum, if those are right.
pub fn checked_stream(file: [u8]) -> [u8] fails Refusal {
  if not file.starts_with(signature) { fail :not_packed }
  if file.size < header_size + checksum_size { fail :bad_checksum }
  if file[signature.size] != version { fail :unknown_version }

  end = file.size - checksum_size
  if crc.crc32(0, file[..end]) != file.load_le32(end) { fail :bad_checksum }
  file[header_size..end]
}
