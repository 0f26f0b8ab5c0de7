// The packed file: a signature, a version, any labels, the stream of walks and a checksum.
import crc
import ./cutting
import ./entropy_coding { Event, Reader, Writer, is_stream_for, too_many_numbers }
import ./label_coding { is_coding_of }
import ./labels { Labels, are_numbers }
import ./network { Network }
import ./survey { Extract }
import ./walks { Decoded, log_for }

// The header is the signature and a version's byte.
pub const signature = "PARC"
pub const header_size = signature.size + 1

pub table Version | byte: u8 {
  unlabeled       | 1
  labeled         | 2
}

// Any labels follow their size, which takes this many bytes.
pub const labels_size_width = 8
const labels_start = header_size + labels_size_width

pub const checksum_size = 4

pub table Refusal | message: Str {
  not_packed      | "this isn't a packed parcel file"
  unknown_version | "the file is damaged, or has a version that this program doesn't know"
  bad_checksum    | "the file is damaged or incomplete: its checksum is wrong"
  malformed       | "the file is damaged: it doesn't describe a set of parcels"
}

// The user may keep only the packed file, so it's unpacked and compared before it's handed over.
pub fn pack(extract: Extract) -> List<u8> {
  claim unpacks_to(result, extract)

  file = file_of(extract.labels, encode(cutting.cut(extract)))
  if not unpacks_to(file, extract) { panic("the packed file doesn't unpack to the same parcels") }
  file
}

fn unpacks_to(file: [u8], extract: Extract) -> Bool {
  unpacked = unpack(file) catch _ { return false }
  unpacked == extract
}

// The round trip, with no help from the check in `pack`. Only proofs see the origin that
// `unpack` is given, so this is how it unpacks the file when it's given none.
pub fn round_trips(extract: Extract) -> Bool {
  proved require extract.is_whole(), are_numbers(extract.labels.numbers)
  claim succeeds and result

  network = cutting.cut(extract)
  writer = encode(network)
  spec origin = Origin { network, labels: extract.labels, log: writer.log }
  unpacked = unpack(file_of(extract.labels, writer), proof_only(origin))
  proof unpacked.rings.same_groups_are_equal(extract.rings)
  unpacked == extract
}

// For proofs, what a file is thought to have been made from.
pub spec data Origin {
  network: Network = Network {},
  labels: Labels = Labels {},
  log: List<Event> = [],
}

fn unknown_origin() -> ProofOnly<Origin> { proof_only(Origin {}) }

spec fn is_from(file: [u8], origin: Origin) -> Bool {
  origin.network.is_whole()
    and origin.labels.are_for(origin.network.ring_counts.size, origin.network.walks.count())
    and origin.labels.are_sound()
    and origin.log == log_for(origin.network)
    and holds(file, origin.labels, origin.log)
}

spec fn holds(file: [u8], labels: Labels, log: [Event]) -> Bool {
  has_labels(file, labels)
    and is_stream_for(file[stream_start(file)..file.size - checksum_size], log)
}

spec fn has_labels(file: [u8], labels: Labels) -> Bool {
  is_framed(file)
    and stream_start(file) <= file.size - checksum_size
    and is_front(file[..stream_start(file)], labels)
}

spec fn is_front(front: [u8], labels: Labels) -> Bool {
  front.size == stream_start(front)
    and front.starts_with(signature)
    and if labels.are_blank() {
      front[signature.size] == Version.unlabeled.byte
    } else {
      front[signature.size] == Version.labeled.byte and is_coding_of(front[labels_start..], labels)
    }
}

spec fn stream_start(file: [u8]) -> Int {
  if file.get(signature.size) == Version.unlabeled.byte { return header_size }
  labels_start + if file.size < labels_start { 0 } else { file.load_le64(header_size) }
}

// Whether a file has the signature, a known version and the right checksum.
spec fn is_framed(file: [u8]) -> Bool {
  file.size >= header_size + checksum_size
    and file.starts_with(signature)
    and (file[signature.size] == Version.unlabeled.byte
      or file[signature.size] == Version.labeled.byte)
    and crc.crc32(0, file[..file.size - checksum_size]) == file.load_le32(file.size - checksum_size)
}

fn encode(network: Network) -> Writer {
  proved require network.is_in_order()
  claim result.log == log_for(network)

  var writer = Writer.new()
  walks.write(network, edit writer)
  writer
}

fn file_of(labels: Labels, take writer: Writer) -> List<u8> {
  claim holds(result, labels, old writer.log)

  stream = writer.finish()
  var file = front_for(labels)
  file.extend(stream)
  with_checksum(file)
}

// Returns all that comes before the stream. Blank labels are left out.
fn front_for(labels: Labels) -> List<u8> {
  claim is_front(result, labels)

  var front = copy signature.bytes
  if labels.are_blank() {
    front.push(Version.unlabeled.byte)
  } else {
    coded = label_coding.encode(labels)
    front.push(Version.labeled.byte)
    front.put_le64(u64(coded.size))
    front.extend(coded)
  }

  front
}

// The fast path's own check only covers the stream, so its labels are read back and compared here.
pub fn checked_front(labels: Labels) -> List<u8> {
  claim is_front(result, labels)

  front = front_for(labels)
  if not labels.are_blank()
      and labeled_contents(front[header_size..], proof_only(labels))?.labels != labels {
    panic("the packed file doesn't unpack to the same numbers and parts")
  }

  front
}

pub fn with_checksum(take bytes: List<u8>) -> List<u8> {
  claim result.size == old bytes.size + checksum_size and result[..old bytes.size] == old bytes
  claim result.load_le32(old bytes.size) == crc.crc32(0, old bytes)

  bytes.put_le32(crc.crc32(0, bytes))
  bytes
}

pub fn unpack(file: [u8], origin: ProofOnly<Origin> = unknown_origin()) -> Extract {
  claim never panics except [too_many_numbers]
  claim if succeeds { is_framed(file) and result.is_whole() }
  claim if is_from(file, origin) {
    succeeds
      and origin.network.stands_for(result.rings.closed())
      and result.ring_counts == origin.network.ring_counts
      and identical(result.labels, origin.labels)
  }

  (decoded, labels) = decode(file, origin)
  decoded.network.to_extract(labels)
}

pub fn decode(file: [u8], origin: ProofOnly<Origin> = unknown_origin()) -> (Decoded, Labels)
    fails Refusal {
  claim never panics except [too_many_numbers]
  claim if succeeds {
    (decoded, labels) = result
    is_framed(file)
      and decoded.is_sound()
      and decoded.network.ring_counts.sum() == decoded.network.walks.count()
      and labels.are_for(decoded.network.ring_counts.size, decoded.network.walks.count())
  }

  claim if is_from(file, origin) {
    succeeds
      and result.0.network.has_walks_of(origin.network)
      and identical(result.1, origin.labels)
  }

  contents = contents_of(file, origin)
  var reader = Reader.new(contents.stream, proof_only(origin.log))
  decoded = walks.read(edit reader, proof_only(origin.network)) catch _ { fail :malformed }
  if not reader.is_at_end() { fail :malformed }

  (parcel_count, ring_count) = (decoded.network.ring_counts.size, decoded.network.walks.count())
  labels = take contents.labels else Labels.blank(parcel_count, ring_count)
  if not labels.are_for(parcel_count, ring_count) { fail :malformed }
  (decoded, labels)
}

// A file's labels, unless it leaves them out, and its stream of walks.
pub data Contents { labels: Labels?, stream: [u8] }

pub fn contents_of(file: [u8], origin: ProofOnly<Origin> = unknown_origin()) -> Contents
    fails Refusal {
  claim never panics
  claim if succeeds { is_framed(file) }
  claim if has_labels(file, origin.labels) and origin.labels.are_sound() {
    succeeds
      and result.stream == file[stream_start(file)..file.size - checksum_size]
      and if result.labels is some(labels) {
        identical(labels, origin.labels)
      } else {
        origin.labels.are_blank()
      }
  }

  (version, body) = checked_body(file)
  match version {
    :unlabeled => Contents { labels: none, stream: body }
    :labeled => labeled_contents(body, proof_only(origin.labels)) else fail :malformed
  }
}

fn labeled_contents(body: [u8], sent: ProofOnly<Labels>) -> Contents? {
  end = labels_size_width + try Size.of(try body.le64(0))
  labels = try label_coding.decode(try body.slice(labels_size_width, end), sent)
  Contents { labels, stream: body[end..] }
}

// Returns the version of a file that starts as a packed one does, whatever follows its header.
pub fn version_of(file: [u8]) -> Version? {
  if file.size < header_size or not file.starts_with(signature) { return none }
  Version.all.first_where(version => version.byte == file[signature.size])
}

// Returns the version, and what lies between the header and the checksum, if those are right.
fn checked_body(file: [u8]) -> (Version, [u8]) fails Refusal {
  claim never panics
  claim succeeds == is_framed(file)
  claim if succeeds {
    (version, body) = result
    version.byte == file[signature.size] and body == file[header_size..file.size - checksum_size]
  }

  if not file.starts_with(signature) { fail :not_packed }
  if file.size < header_size + checksum_size { fail :bad_checksum }
  version = version_of(file) else fail :unknown_version

  end = file.size - checksum_size
  if crc.crc32(0, file[..end]) != file.load_le32(end) { fail :bad_checksum }
  (version, file[header_size..end])
}
