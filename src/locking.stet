// How a session changes an originator. It takes the lock, and then either sets the next number or
// has a Reservation, which it must record, release or postpone. Each change is saved as it's made.
import file_changes { Snapshot }
import io
import ./originator { AlreadySent, Batch, Originator, TooLarge }
import ./pool { Sequence, fits_in_a_day }
import ./saved_file { Loaded, Unreadable, encode }
import ./store { Store }
import ./trace_number { Prefix }

// Another session has the lock.
pub data InUse {}

// Something else replaced or removed a file while this session had it locked.
pub data Changed { file: Text }

pub Changed is Shown {
  fn text(self) -> Text {
    "{@file} was changed by something else during this session, so nothing was saved. "
      + "Before you issue more numbers, check that it has every batch that was sent"
  }
}

// An originator that no other session can change while this value lasts.
pub unique type Locked {
  pub readonly originator: Originator,
  file: Path,
  seen: Snapshot,  // What this session last read from the file, or saved to it.
  lock: io.Lock,
}
  // So no save keeps a number twice or an unused one, or repeats a reference within a day.
  claim @originator.is_consistent()

pub fn lock_originator(data: Store, prefix: Prefix) -> Locked {
  // The file is only read once this session has its folder to itself.
  claim before io.read(file, _) {
    file == data.file_of(prefix)
      and any io.lock(path, _, shared) returned _ { path == data.lock_of(prefix) and not shared }
  }

  claim before Locked.save(saved) {
    saved.file == data.file_of(prefix)
      and last Store.load(_, _) returned loaded
      and identical(loaded.originator, saved.originator)
  }

  claim if succeeds {
    result.originator.prefix == prefix and result.file == data.file_of(prefix) and is_saved(result)
  }

  lock = io.lock(data.lock_of(prefix), wait: 0s) catch cause {
    if cause.reason is :busy { fail InUse {} }
    fail Unreadable.inaccessible(cause)
  }

  Loaded { originator, contents } = data.load(prefix)
  seen = Snapshot { bytes: contents }
  var locked = Locked { originator, file: data.file_of(prefix), seen, lock }

  // An earlier session may have stopped before syncing its add or its save. Syncing the folder's
  // name and saving again keep a power cut from undoing what this session tells the clerk.
  io.sync_parent(data.folder_of(prefix))
  locked.save()
  locked
}

// This takes the whole Locked, so that the lock can't have been let go before the save.
fn Locked.save(edit self) {
  // The lock doesn't keep out other programs, or even other sessions once its folder has been
  // moved. So a file is only ever replaced by a call that checks what it holds.
  claim never uses files except [Snapshot.replace_if_unchanged]

  claim before Snapshot.replace_if_unchanged(expected, path, contents, _) {
    expected == old @seen and path == old @file and contents == encode(old @originator).bytes
  }

  claim if succeeds { Snapshot.replace_if_unchanged returned _ }
  claim if succeeds { @seen.bytes == encode(@originator).bytes }
  claim @file == old @file and identical(@originator, old @originator)

  contents = encode(@originator).into_bytes()
  @seen.replace_if_unchanged(@file, contents) catch io.Error { reason: :changed, .. } {
    fail Changed { file: @file.display() }
  }

  @seen = Snapshot { bytes: contents }
}

// Whether the latest save put this originator in this file.
spec fn is_saved(locked: Locked) -> Bool {
  last Locked.save(saved) returned _
    and saved.file == locked.file
    and identical(saved.originator, locked.originator)
}

// Whether this save only goes ahead if the file still holds what the session last read or saved.
pub spec fn Locked.expects_latest(self) -> Bool {
  (last Store.load(_, _) returned loaded and @seen.bytes == loaded.contents)
    or (last Locked.save(earlier) returned _ and @seen.bytes == encode(earlier.originator).bytes)
}

// A save can make one of four changes. In these three, the same file has a batch reserved, recorded
// or released.
pub spec fn Locked.is_batch_change_from(self, earlier: Locked) -> Bool {
  opaque

  (now, was) = (@originator, earlier.originator)
  @file == earlier.file
    and if now.reserved is some(batch) {
      now.is_reservation_of(was, batch)
    } else {
      now.is_recording_of(was) or now.is_release_of(was)
    }
}

// In the fourth, the same file has the next number set.
pub spec fn Locked.is_setting_from(self, earlier: Locked, next: Int) -> Bool {
  @file == earlier.file
    and Sequence.of(next) is some(number)
    and @originator.is_setting_of(earlier.originator, number)
}

pub fn Locked.set_next(take self, next: Sequence) {
  claim before Locked.save(saved) { saved.is_setting_from(old self, next) }
  claim if succeeds { Locked.save returned _ } else { Locked.save failed _ }

  @originator.set_next(next)
  @save()
}

// A batch whose reservation is safely on disk, so that its numbers may be shown. It keeps the
// originator locked, or another session could abandon a batch that this one goes on to send.
pub unique type Reservation { pub readonly locked: Locked } must finish
  claim @locked.originator.reserved is not none

pub fn Locked.reserve(take self, batch: Batch) -> Reservation {
  proved require @originator.reserved is none
  claim before Locked.save(saved) {
    saved.file == old @file and saved.originator.is_reservation_of(old @originator, batch)
  }

  claim if succeeds { is_saved(result.locked) }
  claim if (old @originator).has_matching_reference(batch) {
    fails AlreadySent and Locked.save never called
  } else if batch.size > (old @originator).left_on(batch.day) {
    fails TooLarge and Locked.save never called
  } else {
    succeeds or Locked.save failed _
  }

  // So a routing prefix that was typed as a size is never reserved.
  claim if succeeds { fits_in_a_day(batch.size) }

  @originator.reserve(batch)
  @save()
  Reservation { locked: self }
}

// Takes up a batch that an earlier session left reserved.
pub fn Locked.resume(take self) -> Reservation {
  proved require @originator.reserved is not none
  claim result.locked.file == old @file and identical(result.locked.originator, old @originator)

  Reservation { locked: self }
}

pub fn Reservation.batch(self) -> Batch {
  @locked.originator.reserved else panic("a Reservation has a batch")
}

pub fn Reservation.record(take self) {
  claim before Locked.save(saved) {
    saved.file == old @locked.file and saved.originator.is_recording_of(old @locked.originator)
  }

  claim if succeeds { Locked.save returned _ } else { Locked.save failed _ }

  var locked = @into_locked()
  locked.originator.record()
  locked.save()
}

pub fn Reservation.release(take self) {
  claim before Locked.save(saved) {
    saved.file == old @locked.file and saved.originator.is_release_of(old @locked.originator)
  }

  claim if succeeds { Locked.save returned _ } else { Locked.save failed _ }

  var locked = @into_locked()
  locked.originator.release()
  locked.save()
}

// Leaves the batch reserved on disk, as a crash would, for a later session to record or release.
pub fn Reservation.postpone(take self) {
  claim never uses files

  locked = @into_locked()
  _ = take locked
}

fn Reservation.into_locked(take self) -> Locked {
  Reservation { locked } = take self
  locked
}
