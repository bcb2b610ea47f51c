// The file that keeps the work between sittings. After its header come the driver's name and then
// every change, in order. The header gives the size and the checksum of those, so a file that's cut
// short is noticed wherever the cut falls. Anything past that size was left by a save that didn't
// finish, and is ignored.
//
// The file is changed in place and never replaced, since a session's lock is on the file itself.
import bytes { Bytes }
import crc
import io
import system
import ./names { driver_key, name_in_error }
import ./work { Change, Work }

const signature = "reconcile work file\n"
const header_size = signature.size + 12

data Owner { driver: Text }
Owner is Bytes { is_saved = true }

data Header { body_size: Size, checksum: u32 }

fn Header.encode(self) -> List<u8> {
  concat([signature, u64(@body_size).be_bytes(), @checksum.be_bytes()])
}

// Holds the file's lock until it's dropped.
pub type WorkFile { path: Path, file: io.File, header: Header }

// Why a file can't be used for this audit.
pub data Refused { why: Text }

pub data NotSaved { cause: io.Error }

NotSaved is Shown {
  fn text(self) -> LogLine {
    "the work wasn't saved: {system.unquoted_line(@cause.unquoted())}"
  }
}

// Returns the file, which it creates if need be, and the work that's in it.
pub fn open(path: Path, driver: Str) -> (WorkFile, Work) {
  // So a file that's refused is left untouched.
  claim never uses files except [
    io.exists,
    io.save_new,
    io.open_to_write,
    io.File.lock,
    io.File.size,
    io.File.read_exact,
    io.sync_parent,
  ]
  claim before io.open_to_write(_, may_create, _) { not may_create }

  {
    if not io.exists(path) { create(path, driver) }
    file = io.open_to_write(path, create: false)
    file.lock(0s) catch io.Error { reason: :busy, .. } {
      fail Refused { why: "it's in use by another session" }
    }

    (header, body) = read_checked(file)
    saved = replay(body, driver)
    io.sync_parent(path)  // Whoever created it may have been stopped before its name was safe.
    (WorkFile { path, file, header }, saved)
  } catch io.Error(e) {
    fail Refused { why: "it can't be opened to read and write: {e.reason}" }
  }
}

// The file appears whole or not at all, since an empty one would be refused.
fn create(path: Path, driver: Str) {
  body = bytes.encode(Owner { driver })
  header = Header { body_size: body.size, checksum: crc.crc32(0, body) }
  io.save_new(path, header.encode() + body) catch e {
    // Another session may have just created it, and then the lock decides between the two.
    if e.reason is not :exists { fail Refused { why: "it can't be created: {e.reason}" } }
  }
}

fn read_checked(file: io.File) -> (Header, List<u8>) {
  size = file.size()
  if size == 0 { fail Refused { why: "it's empty" } }
  cut_short = Refused { why: "it's cut short" }
  start = file.read_exact(0, min(size, signature.size)) else fail cut_short
  if not signature.bytes.starts_with(start) { fail Refused { why: "it isn't a work file" } }

  fields = file.read_exact(0, header_size) else fail cut_short
  body_size = fields.be64(signature.size) else fail cut_short
  checksum = fields.be32(signature.size + 8) else fail cut_short
  if i128(body_size) > size - header_size { fail cut_short }
  body = file.read_exact(header_size, Int(body_size)) else fail cut_short
  if crc.crc32(0, body) != checksum { fail Refused { why: "it's damaged" } }
  (Header { body_size: body.size, checksum }, body)
}

fn replay(body: [u8], driver: Str) -> Work {
  unreadable = Refused { why: "it's damaged, or from a later version of this program" }
  var at = 0, saved = Work.new()
  owner = bytes.try_decode_at<Owner>(body, edit at) else fail unreadable
  if driver_key(owner.driver) != driver_key(driver) {
    fail Refused {
      why: "it's for {name_in_error(owner.driver)}, but the log is for {name_in_error(driver)}",
    }
  }

  while at < body.size {
    saved.apply(bytes.try_decode_at<Change>(body, edit at) else fail unreadable)
  }

  saved
}

// The change is on the disk when this returns, even if a signal has come.
pub fn WorkFile.add(edit self, change: Change) {
  record = bytes.encode(change)
  body_size = Size.of(@header.body_size + record.size) else panic("no disk holds 2^56 bytes")
  header = Header { body_size, checksum: crc.crc32(@header.checksum, record) }
  end = header_size + @header.body_size
  as_cleanup(() => {
    if not @is_as_left() { fail @file.error(:changed) }
    @file.resize(end)
    @file.write_at(end, record)
    @file.sync()

    // This is what makes the change count. It's within one sector, so it can't be half written.
    @file.write_at(0, header.encode())
    @file.sync()
  }) catch cause {
    fail NotSaved { cause }
  }

  @header = header
}

// The lock doesn't keep other programs from removing the file, replacing it or writing over it.
fn WorkFile.is_as_left(self) -> Bool {
  opened = @file.stat()
  io.stat(@path) is some(named)
    and named.is_same_file(opened)
    and opened.size >= header_size + @header.body_size
    and @file.read_exact(0, header_size) == @header.encode()
}
