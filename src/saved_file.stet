// An originator's file: what's written in it, and how it's read and checked.
import io
import json
import ./originator { Originator }
import ./trace_number { Prefix }

// Every reason for a clerk to be told that an originator's file can't be read. A save that fails
// isn't one of them.
pub type Unreadable =
  | missing(file: Text)                // It's never made again, which would restart its numbers.
  | damaged(file: Text, reason: Text)  // It's never replaced, which would forget used numbers.
  | inaccessible(io.Error)             // The disk wouldn't open or read it, or its folder.

pub Unreadable is Shown {
  fn text(self) -> Text {
    match self {
      :missing(file) => "{file} is missing. Put it back, since it says which numbers have been sent"
      :damaged(file, reason) => "{file} is damaged: {reason}"
      :inaccessible(cause) => "{cause}"
    }
  }
}

// An originator, and the bytes that it was read from.
pub data Loaded { originator: Originator, contents: List<u8> }

pub fn encode(originator: Originator) -> Text { "{json.encode(originator)}\n" }

// Reads a file that has to belong to the originator with this prefix.
pub fn load(file: Path, prefix: Prefix) -> Loaded {
  claim if succeeds {
    result.originator.prefix == prefix
      and result.originator.is_consistent()
      and last io.read returned result.contents
  }

  claim before io.read(path, _) { path == file }

  // What was saved reads back the same, and is never taken for a damaged file.
  claim every saved: Originator {
    if saved.prefix == prefix
        and saved.is_consistent()
        and (any io.read(_, _) returned contents { contents == encode(saved).bytes }) {
      succeeds and result.originator == saved
    }
  }

  contents = io.read(file) catch cause {
    if cause.reason is :missing { fail Unreadable.missing(file.display()) }
    fail Unreadable.inaccessible(cause)
  }

  originator = json.decode_saved<Originator>(contents) catch e {
    fail Unreadable.damaged(file.display(), "{e}")
  }

  if originator.prefix != prefix {
    fail Unreadable.damaged(file.display(), "it belongs to originator {originator.prefix}")
  }

  if originator.contradiction() is some(reason) { fail Unreadable.damaged(file.display(), reason) }

  Loaded { originator, contents }
}
