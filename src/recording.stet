// Opens the recorded show, and checks that it hasn't changed meanwhile.
must only panic explicitly

import cli
import io
import system { FsError }
import ./outcome { Failure }

// The show that the user named. A plain file is opened at once, since its size decides how it's
// translated. A pipe is left until it's read, since opening one and closing it again could stop its
// writer. So is a file that can't be opened, which is reported then.
pub type Source { pub readonly name: cli.File, pub readonly plain_file: Recording? }

pub fn Source.new(name: cli.File) -> Source {
  plain_file: Recording? = {
    if io.stat(name.path())?.kind == :file { Recording.open(name) } else { none }
  } catch _ {
    none
  }

  Source { name, plain_file }
}

// Hands over the recording, and opens it first if that hasn't been done.
pub fn Source.open(edit self) -> Recording { @plain_file.take() else Recording.open(@name) }

// An open show, and what it was like when it was opened.
pub type Recording { pub readonly file: io.File, pub readonly opened: io.Stat }

fn Recording.open(show: cli.File) -> Recording {
  claim if succeeds {
    any io.File.stat(_) returned stat { stat == result.opened }
  }

  file = io.open(show.path()) catch e { fail Failure.read_failed(e.unquoted()) }
  opened = file.stat() catch e { fail Failure.read_failed(e.unquoted()) }
  Recording { file, opened }
}

// This blocks its core, which has nothing else to do. As when a show is read in order, it's `busy`
// if it has become shorter.
pub fn Recording.read_exactly(self, at: Size, edit into: [u8]) {
  // It only succeeds if every byte is new. Any other would be left from an earlier frame.
  claim if succeeds {
    any Disk.read_at(_, from, read) returned :ok(count) {
      from == at and count == into.size and read == into
    }
  }

  reason: FsError = match Disk.read_at(@file.handle, at, edit into) {
    :ok(count) => if count == into.size { return } else { :busy }
    :failed(why) => why
  }

  fail Failure.read_failed(@file.error(reason).unquoted())
}

// Call this after the last read. What was read of a file that has changed may be part of a show, or
// parts of two. A pipe's size and time say nothing of that.
pub fn Recording.fail_if_changed(self) {
  claim if succeeds and @opened.kind is :file {
    any io.File.stat(_) returned now {
      now.size == @opened.size and now.modified == @opened.modified
    }
  }

  if @opened.kind is not :file { return }
  now = @file.stat() catch e { fail Failure.read_failed(e.unquoted()) }
  if now.size != @opened.size or now.modified != @opened.modified {
    fail Failure.read_failed(@file.error(:busy).unquoted())
  }
}
