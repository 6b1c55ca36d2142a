// The data folder's layout. Each originator has a folder in it, or a link to one, that's named by
// its prefix. In there, one file holds all of its state, and is only ever replaced whole. An
// originator lasts as long as that folder or link, even if the file is lost or the link leads
// nowhere.
import file_details
import io
import ./originator { Name, Originator }
import ./saved_file { Loaded, encode }
import ./trace_number { Prefix }

const file_name = "originator.json"

pub type Store { folder: Path }

pub data AlreadyAdded {}

pub fn Store.open(folder: Path) -> Store {
  io.make_folders(folder)
  Store { folder }
}

pub fn Store.folder_of(self, prefix: Prefix) -> Path { "{@folder}/{prefix}" }

pub fn Store.file_of(self, prefix: Prefix) -> Path { "{@folder_of(prefix)}/{file_name}" }

// The folder is locked, and not the file, because each save puts a new file at that name.
pub fn Store.lock_of(self, prefix: Prefix) -> Path { "{@folder_of(prefix)}/" }

// Where a new originator's folder is filled, before it gets its name.
fn Store.draft_of(self, prefix: Prefix) -> Path { "{@folder}/.adding-{prefix}" }

fn Store.draft_file_of(self, prefix: Prefix) -> Path { "{@draft_of(prefix)}/{file_name}" }

// Whether the prefix names a folder, a link to one, or a link that can't be followed, whose folder
// may only have been moved. A plain file, or a link to one, isn't an originator.
fn Store.has_originator(self, prefix: Prefix) -> Bool {
  kind = file_details.metadata(@folder_of(prefix), follow: false)?.kind
  if kind != :link { return kind == :folder }

  target = io.stat(@folder_of(prefix)) catch _ { none }
  target is none or target?.kind == :folder
}

// The prefixes of all the originators, in order.
pub fn Store.prefixes(self) -> List<Prefix> {
  // Nothing that's wrong with one originator keeps the others from being listed.
  claim if fails { io.list_names failed _ }

  var prefixes = List<Prefix>()
  for name in io.list_names(@folder) {
    prefix = Prefix.of(name) else continue

    // One that can't be looked at is listed, so that nobody takes it for missing.
    may_exist = @has_originator(prefix) catch _ { true }
    if may_exist { prefixes.push(prefix) }
  }

  prefixes
}

pub fn Store.add(self, prefix: Prefix, name: Name) {
  // A counter only starts afresh for a prefix that has no folder, whatever is or isn't in one, and
  // no link that might be to one.
  claim before Originator.new(fresh, _) {
    last file_details.metadata(path, follow) returned found
      and path == @folder_of(fresh)
      and not follow
      and found?.kind != :folder
      and if found?.kind == :link {
        last io.stat(link) returned some(target) and link == path and target.kind != :folder
      }
  }

  // It only writes to the draft, and never replaces an originator's folder with it, which would
  // forget that originator's used numbers.
  claim never uses files except [
    files.read,
    io.lock,
    io.make_folders,
    io.save,
    io.rename_new,
    io.sync_parent,
  ]
  claim before io.save(path, contents, _) {
    path == @draft_file_of(prefix) and contents == encode(Originator.new(prefix, name)).bytes
  }

  // A folder only gets its name once it has its file, so an add that's cut short leaves none.
  claim before io.rename_new(from, to, _) {
    from == @draft_of(prefix) and to == @folder_of(prefix) and io.save returned _
  }

  claim if succeeds { io.rename_new returned _ }

  // Adds take turns, so a draft that's already there is from one that was cut short.
  _lock = io.lock("{@folder}/")
  if @has_originator(prefix) {
    io.sync_parent(@folder_of(prefix))  // Whoever added it may have stopped before syncing it.
    fail AlreadyAdded {}
  }

  io.make_folders(@draft_of(prefix))
  io.save(@draft_file_of(prefix), encode(Originator.new(prefix, name)))
  io.rename_new(@draft_of(prefix), @folder_of(prefix))
}

pub fn Store.load(self, prefix: Prefix) -> Loaded {
  claim before saved_file.load(file, owner) { file == @file_of(prefix) and owner == prefix }
  claim if succeeds {
    last saved_file.load returned loaded and identical(result, loaded)
  } else {
    saved_file.load failed _
  }

  saved_file.load(@file_of(prefix), prefix)
}

// Reads an originator for a clerk to look at, even while another session has it locked.
pub fn Store.inspect(self, prefix: Prefix) -> Originator {
  claim if succeeds {
    last Store.load(_, read_prefix) returned loaded
      and read_prefix == prefix
      and identical(result, loaded.originator)
  }

  originator = @load(prefix).originator

  // Whoever saved it may not have synced it yet, and a power cut mustn't undo what the clerk sees.
  io.sync_parent(@file_of(prefix))
  originator
}
