// Writes a command's result, unless that would destroy a file by mistake. All the rules for `-o`
// are here. An output with no path is standard output.
import io
import ./packed

// What a command writes: WKT, a packed file with some parcels, or one with none.
pub type Content = text | parcels | no_parcels

pub fn Content.for_parcels(count: Size) -> Content {
  if count == 0 { :no_parcels } else { :parcels }
}

pub type BadOutput = is_terminal | is_input | would_be_lost(name: Text, Objection)

pub table Objection | message: Str {
  packed            | "is a packed file, so text may not replace it"
  not_packed        | "is not a packed file, so pack may not replace it"
  not_empty         | "isn't empty, so an extract with no parcels may not replace it"
}

pub fn BadOutput.message(self) -> Text {
  match self {
    :is_terminal => "a packed file can't be shown on a terminal, so name a file with -o"
    :is_input => "the output would replace the input"
    :would_be_lost(name, reason) => "the output \"{name}\" {reason.message}"
  }
}

spec fn is_packed(file: [u8]) -> Bool {
  file.size >= 5 and file.starts_with("PARC") and (file[4] == 1 or file[4] == 2)
}

spec fn is_file_with_bytes(stat: io.Stat?) -> Bool {
  stat is some(found) and found.kind is :file and found.size != 0
}

// Whether something may take the place of an ordinary file that has bytes.
spec fn may_replace(content: Content, file: [u8]) -> Bool {
  match content {
    :text => not is_packed(file)
    :parcels => is_packed(file)
    :no_parcels => false
  }
}

// A packed file only goes to a terminal if `-o` names it.
pub fn refuse_terminal(output: Path?) {
  if output is none and Terminal.is_terminal(:output) { fail BadOutput.is_terminal }
}

// Fails if the output is the input, however either is named. An output of the wrong kind is refused
// here as well as in `write`, so that it's reported ahead of any mistake in the input.
pub fn check_before_reading(input: io.File?, output: Path?, content: Content) {
  if leads_to(output, input?.stat()) { fail BadOutput.is_input }
  check_kind(output, content)
}

// Whether what's written to an output stays out of sight until it's complete, so that it can be
// written before all of it has been checked. That isn't so of a pipe or of /dev/stdout.
pub fn can_take_back(output: Path?) -> Bool {
  path = output else return false
  stat = io.stat_no_follow(path) catch _ { return false }  // Saving will say what's wrong.
  stat?.kind is none | some(:file)
}

// Writes what `fill` adds.
pub fn write<E>(
  output: Path?,
  content: Content,
  fill: fn(fn([u8]) fails io.Error) fails E | io.Error,
) {
  claim never uses files except [files.read, io.save_or_print]
  claim before io.save_or_print(saved, _) {
    if saved is some(path) {
      last io.stat(seen) returned stat and identical(seen, path) and every file: List<u8> {
        if is_file_with_bytes(stat) and io.holds(path.display(), file) {
          may_replace(content, file)
        }
      }
    }
  }

  checked = stat_of(output)
  check_kind(output, content)
  io.save_or_print(output, add => {
    fill(add)

    // Another run may have put a file there while the draft was written. The same file isn't
    // checked twice, since through /dev/stdout it would now hold this run's own bytes.
    if not leads_to(output, checked) { check_kind(output, content) }
  })
}

// Fails if the output is a file that the content may not replace, or one whose kind can't be read.
fn check_kind(output: Path?, content: Content) {
  claim never uses files except [files.read]

  // A device or a pipe is never opened.
  claim before io.open(opened) {
    last io.stat(seen) returned stat and identical(seen, opened) and is_file_with_bytes(stat)
  }

  claim if output is some(path) and not fails io.Error(_) {
    last io.stat(seen) returned stat and identical(seen, path) and every file: List<u8> {
      if io.holds(path.display(), file) {
        succeeds == (not is_file_with_bytes(stat) or may_replace(content, file))
      }
    }
  }

  path = output else return
  stat = io.stat(path) else return
  if stat.kind is not :file or stat.size == 0 { return }

  start = io.open(path).read_exact(0, packed.header_size)
  is_over_packed = start is some(header) and packed.version_of(header) is not none
  if objection(content, is_over_packed) is some(reason) {
    fail BadOutput.would_be_lost(path.display(), reason)
  }
}

table objection(content: Content, is_over_packed: Bool) -> Objection? {
  :text       | true  => :packed
  :text       | false => none
  _           | false => :not_packed
  :parcels    | true  => none
  :no_parcels | true  => :not_empty
}

// Whether the output is this file, under any name.
fn leads_to(output: Path?, file: io.Stat?) -> Bool {
  file is some(known) and stat_of(output) is some(found) and found.is_same_file(known)
}

fn stat_of(output: Path?) -> io.Stat? { io.stat(try output) }
