// Writes a file as a draft beside it, which only takes the file's name once it's whole and has been
// checked. Something else may change a draft while it's being written, so its length is checked
// before each write, and at the end it's read back and compared with a checksum.
//
// std's saves use a draft too, but they remove the one that a killed run left, and a run must never
// remove what another left.
import crc
import io
import system { Setting }
import ./messages
import ./stopping

const bytes_at_once = 262_144

// Something else changed the draft of this file.
pub data Damaged { file: Text }

// What a draft should hold. The checksum is a CRC-64.
pub data Summary { size: Size = 0, checksum: u64 = 0 }

// Adds to a draft, and remembers what it added.
pub type Writer { summary: Summary = Summary {}, added: ProofOnly<List<u8>> = proof_only([]) }
  claim summarizes(@summary, @added)

spec fn summarizes(summary: Summary, bytes: [u8]) -> Bool {
  summary.size == bytes.size and summary.checksum == crc.crc64_of(0, bytes)
}

fn Summary.extended(self, bytes: [u8]) -> Summary {
  claim every earlier: List<u8> {
    if summarizes(self, earlier) { summarizes(result, earlier + bytes) }
  }

  Summary { size: @size + bytes.size, checksum: crc.crc64(@checksum, bytes) }
}

pub fn Writer.new() -> Writer { Writer {} }

pub fn Writer.add(edit self, draft: io.File, bytes: [u8]) fails Damaged | io.Error {
  // The writes neither overlap nor leave a gap.
  claim before io.File.write_at(_, at, written) { at == (old @added).size and written == bytes }
  claim if succeeds { io.File.write_at returned _ and @added == old @added + bytes }

  // The write would hide anything that has been added to the end.
  if draft.size() != @summary.size { fail Damaged { file: draft.name } }

  draft.write_at(@summary.size, bytes)
  @summary = @summary.extended(bytes)
  @added = proof_only(@added + bytes)
}

pub fn Writer.summary(self) -> Summary {
  claim summarizes(result, @added)

  @summary
}

// `fill` is given the draft, and returns its Writer's summary. A file that can't be saved is
// refused before that. Failures name the file, and not its draft.
pub fn save<E>(name: Setting, fill: fn(io.File) -> Summary fails E | Damaged | io.Error) {
  // It renames and removes nothing but the draft that it made.
  claim before io.remove(removed) { io.create_new(removed) returned _ }
  claim before io.rename(moved) { io.create_new(moved) returned _ }

  // The draft only takes the file's name once it has been synced and checked.
  claim before io.rename(_) { io.File.sync returned _ and check_contents returned _ }
  claim if succeeds { io.rename returned _ }

  target: Path = "{name}"
  check_target(target)
  path: Path = "{name.parent_folder()}/polycubes-{Random.below(1 << 60).hex(15)}.partial"
  created = io.create_new(path, replacing: target) catch e { fail io.error(target, e.reason) }

  {
    draft = io.File.of(created.into_handle(), target.display())
    written = fill(draft)
    draft.sync()  // This can take long, so the check comes after it.
    check_draft(draft, path, target, written)
    draft.close()
    publish(path, target)
  } catch failure {
    discard(path) catch e { messages.say("couldn't remove {e}") }
    fail failure
  }
}

// This is the last moment at which a signal leaves the older file.
fn publish(draft: Path, target: Path) {
  stopping.stop_if_canceled()
  stopping.finish_aside(() => io.rename(draft, target)) catch e { fail io.error(target, e.reason) }
}

// std may stop waiting for a removal after 30 s. A second one succeeds if the name has gone by
// then.
fn discard(draft: Path) {
  stopping.finish_aside(() => {
    io.remove(draft, durable: false) catch _ { io.remove(draft, durable: false) }
  })
}

// A rename would replace a link, a pipe or a device, and would only refuse a folder at the end.
fn check_target(target: Path) {
  if target.display().ends_with("/") { fail io.error(target, :is_folder) }
  found = io.stat_no_follow(target) else return
  match found.kind {
    :file => {}
    :folder => fail io.error(target, :is_folder)
    :link => fail io.error(target, :link)
    else => fail io.error(target, :not_file)
  }
}

// Fails unless the path still leads to this draft, and it holds what was written.
fn check_draft(draft: io.File, path: Path, target: Path, written: Summary) {
  before = draft.stat()
  check_contents(draft, written)

  // This notices a change behind the check's reads, and another file that has taken the name.
  named = io.stat_no_follow(path) catch e { fail io.error(target, e.reason) }
  if named is some(found) and found != before { fail Damaged { file: draft.name } }
}

// Reads the whole draft back.
fn check_contents(draft: io.File, written: Summary) {
  claim never uses files except [files.read]
  claim every contents: List<u8> {
    if succeeds and io.holds(draft.name, contents) { summarizes(written, contents) }
  }

  if draft.size() != written.size { fail Damaged { file: draft.name } }

  var buffer = List.filled(min(bytes_at_once, written.size), u8(0)), found = Summary {}
  while found.size < written.size {
    invariant every contents: List<u8> {
      if io.holds(draft.name, contents) {
        found.size <= contents.size and summarizes(found, contents[..found.size])
      }
    }

    stopping.stop_if_canceled()
    count = draft.read_at(found.size, edit buffer)
    if count == 0 { break }
    found = found.extended(buffer[..count])
  }

  if found != written { fail Damaged { file: draft.name } }
}
