// The data folder. Each originator has a folder in it, named by its prefix, with one file that
// holds all of its state and is only ever replaced whole.
import io
import json
import ./originator { Name, Originator }
import ./trace_number { Prefix }

pub type Store { folder: Path }

pub data AlreadyAdded {}

// A file that can't be trusted. It's never replaced, since that would forget used numbers.
pub data Damaged { file: Text, reason: Text }

pub Damaged is Shown {
  fn text(self) -> Text { "{@file} is damaged: {@reason}" }
}

pub fn Store.open(folder: Path) -> Store {
  io.make_folders(folder)
  Store { folder }
}

fn Store.folder_of(self, prefix: Prefix) -> Path { "{@folder}/{prefix}" }

fn Store.file_of(self, prefix: Prefix) -> Path { "{@folder_of(prefix)}/originator.json" }

fn encode(originator: Originator) -> Text { "{json.encode(originator)}\n" }

// The prefixes of all the originators, in order. A crash in `add` can leave a folder with no file.
pub fn Store.prefixes(self) -> List<Prefix> {
  var prefixes = List<Prefix>()
  for name in io.list_names(@folder) {
    prefix = Prefix.of(name) else continue
    if io.exists(@file_of(prefix)) { prefixes.push(prefix) }
  }

  prefixes
}

pub fn Store.add(self, prefix: Prefix, name: Name) {
  io.make_folders(@folder_of(prefix))
  contents = encode(Originator.new(prefix, name))
  io.save_new(@file_of(prefix), contents) catch io.Error { reason: :exists, .. } {
    fail AlreadyAdded {}
  }
}

pub fn Store.load(self, prefix: Prefix) -> Originator {
  claim if succeeds { result.prefix == prefix }

  file = @file_of(prefix)
  saved = io.read(file)
  originator = json.decode_saved<Originator>(saved) catch e {
    fail Damaged { file: file.display(), reason: "{e}" }
  }

  if originator.prefix != prefix {
    fail Damaged { file: file.display(), reason: "it belongs to originator {originator.prefix}" }
  }

  originator
}
