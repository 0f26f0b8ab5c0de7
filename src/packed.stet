// The packed file: a signature, a version, the stream of walks and a checksum.
import crc
import ./cutting
import ./network { Network }
import ./numbers { Event, Reader, Writer, is_stream_for, too_many_numbers }
import ./survey { Extract }
import ./walks { Decoded, log_for }

pub const signature = "PARC"
pub const version = u8(1)
const header_size = signature.size + 1
pub const checksum_size = 4

pub table Refusal | message: Str {
  not_packed      | "this isn't a packed parcel file"
  unknown_version | "the file is damaged, or has a version that this program doesn't know"
  bad_checksum    | "the file is damaged or incomplete: its checksum is wrong"
  malformed       | "the file is damaged: it doesn't describe a set of parcels"
}

// The user may keep only the packed file, so it's unpacked and compared before it's handed over.
pub fn pack(extract: Extract) -> List<u8> {
  claim unpacks_to(result, extract)

  file = file_of(encode(cutting.cut(extract)))
  if not unpacks_to(file, extract) { panic("the packed file doesn't unpack to the same parcels") }
  file
}

fn unpacks_to(file: [u8], extract: Extract) -> Bool {
  unpacked = unpack(file) catch _ { return false }
  unpacked == extract
}

// The round trip, with no help from the check in `pack`. Only proofs see the origin that
// `unpack` is given, so this is how it unpacks the file when it's given none.
pub fn round_trips(extract: Extract) -> Bool {
  proved require extract.is_whole()
  claim succeeds and result

  network = cutting.cut(extract)
  writer = encode(network)
  spec origin = Origin { network, log: writer.log }
  unpacked = unpack(file_of(writer), proof_only(origin))
  proof unpacked.rings.same_groups_are_equal(extract.rings)
  unpacked == extract
}

// For proofs, what a file is thought to have been made from.
pub spec data Origin { network: Network = Network {}, log: List<Event> = [] }

fn unknown_origin() -> ProofOnly<Origin> { proof_only(Origin {}) }

spec fn is_from(file: [u8], origin: Origin) -> Bool {
  origin.network.is_whole() and origin.log == log_for(origin.network) and holds(file, origin.log)
}

spec fn holds(file: [u8], log: [Event]) -> Bool {
  is_framed(file) and is_stream_for(file[header_size..file.size - checksum_size], log)
}

// Whether a file has the signature, the version and the right checksum.
spec fn is_framed(file: [u8]) -> Bool {
  file.size >= header_size + checksum_size
    and file.starts_with(signature)
    and file[signature.size] == version
    and crc.crc32(0, file[..file.size - checksum_size]) == file.load_le32(file.size - checksum_size)
}

fn encode(network: Network) -> Writer {
  proved require network.is_in_order()
  claim result.log == log_for(network)

  var writer = Writer.new()
  walks.write(network, edit writer)
  writer
}

fn file_of(take writer: Writer) -> List<u8> {
  claim holds(result, old writer.log)

  stream = writer.finish()
  var file = copy signature.bytes
  file.push(version)
  file.extend(stream)
  with_checksum(file)
}

pub fn with_checksum(take bytes: List<u8>) -> List<u8> {
  claim result.size == old bytes.size + checksum_size and result[..old bytes.size] == old bytes
  claim result.load_le32(old bytes.size) == crc.crc32(0, old bytes)

  bytes.put_le32(crc.crc32(0, bytes))
  bytes
}

pub fn unpack(file: [u8], origin: ProofOnly<Origin> = unknown_origin()) -> Extract {
  claim never panics except [too_many_numbers]
  claim if succeeds { is_framed(file) and result.is_whole() }
  claim if is_from(file, origin) {
    succeeds
      and origin.network.stands_for(result.rings.closed())
      and result.ring_counts == origin.network.ring_counts
  }

  decode(file, origin).network.to_extract()
}

pub fn decode(file: [u8], origin: ProofOnly<Origin> = unknown_origin()) -> Decoded fails Refusal {
  claim never panics except [too_many_numbers]
  claim if succeeds {
    is_framed(file)
      and result.is_sound()
      and result.network.ring_counts.sum() == result.network.walks.count()
  }

  claim if is_from(file, origin) { succeeds and result.network.has_walks_of(origin.network) }

  var reader = Reader.new(checked_stream(file), proof_only(origin.log))
  decoded = walks.read(edit reader, proof_only(origin.network)) catch _ { fail :malformed }
  if not reader.is_at_end() { fail :malformed }
  decoded
}

// Returns what lies between the header and the checksum, if those are right.
pub fn checked_stream(file: [u8]) -> [u8] fails Refusal {
  claim never panics
  claim succeeds == is_framed(file)
  claim if succeeds { result == file[header_size..file.size - checksum_size] }

  if not file.starts_with(signature) { fail :not_packed }
  if file.size < header_size + checksum_size { fail :bad_checksum }
  if file[signature.size] != version { fail :unknown_version }

  end = file.size - checksum_size
  if crc.crc32(0, file[..end]) != file.load_le32(end) { fail :bad_checksum }
  file[header_size..end]
}
