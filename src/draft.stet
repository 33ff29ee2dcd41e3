// Saves a file all or nothing, as `io.save_with` does, but lets several cores write and sync it.
import io
import system { OpenFile }
import tasks

// A hidden file that's beside the output until it's published. `folder` has to stay open as long.
pub type Draft { folder: OpenFile, file: OpenFile }

// Some disks fill the space that they reserve, and Ctrl-C has to wait for each piece.
const reserve_bytes = 16 << 20

// Starts a draft that will have `size` bytes. It returns none, and leaves nothing behind, unless
// `path` is a plain file or a free name in a folder that can be written. `io.save_with` knows what
// to do or say about the rest.
pub fn Draft.start(path: Path, size: Size) -> Draft? {
  require size > 0

  existing = io.stat_no_follow(path) catch io.Error(_) { return none }
  if existing is some(stat) and stat.kind is not :file { return none }
  name = try path.name()

  // It ends in a slash, as a folder's does.
  if not path.display().ends_with(name.bytes) { return none }
  :ok(folder) = Disk.open_to_change(:path(path)) else return none
  :ok(file) = Disk.draft(folder, name.bytes, :writable, none) else return none

  // Writes are much quicker into reserved space. If the disk can't reserve it, the writes still
  // may work, and they say so if they don't.
  for at in 0..size by reserve_bytes {
    if not tasks.yield_now() { break }
    if Disk.reserve(file, at, min(reserve_bytes, size - at)) is not :done { break }
  }

  Draft { folder, file }
}

pub fn Draft.write_at(self, path: Path, at: Size, data: [u8]) {
  claim if succeeds { OpenFile.write_at(at: at, data: data) returned _ }

  @file.write_at(at, data) catch reason { fail io.error(path, reason) }
}

// Unless it's `whole`, it leaves out the file's times and permissions.
pub fn Draft.sync(self, path: Path, whole: Bool = false) {
  claim if succeeds {
    Disk.sync_yielding(whole: whole) returned :done and no_sync_failed()
  }

  match Disk.sync_yielding(@file, whole) {
    :done => {}
    :failed(reason) => fail io.error(path, reason)
    :canceled => fail io.error(path, :canceled)
    else => fail io.error(path, :other)
  }
}

// A disk may report a lost write to just one sync, so a later one that succeeds shows nothing.
pub spec fn no_sync_failed() -> Bool {
  every Disk.sync_yielding(_, _) returned answer { answer is :done }
}

// Work that never waits has to call this often, or it wouldn't notice Ctrl-C.
pub fn stop_if_canceled(path: Path) {
  if not tasks.yield_now() { fail io.error(path, :canceled) }
}

// Has `fill` write the draft, and then puts it in the output's place, so that it lasts through a
// power cut. If that fails, the draft is removed, or failing that, the next save removes it.
pub fn Draft.finish<E>(self, path: Path, fill: fn() fails E | io.Error) {
  {
    fill()
    @publish(path)
  } catch e {
    _ = Disk.unlink(@file)
    fail e
  }

  io.sync_parent(path)
}

fn Draft.publish(self, path: Path) {
  claim before Disk.publish(_, _, _) {
    Disk.sync_yielding(whole: true) returned :done and no_sync_failed()
  }

  claim if succeeds { Disk.publish returned :done }

  @sync(path, whole: true)
  match Disk.publish(@file, false, false) {
    :done => {}
    :failed(reason) => fail io.error(path, reason)
    :canceled => fail io.error(path, :canceled)
    else => fail io.error(path, :other)
  }
}
