// A simulated disk can't turn read-only, be too full for a sync or a removal, or forbid a character
// in a name. This adds that.
import system { At, FileAccess, FolderAccess, FsError, OpenFile, OpenMode, Overwrite }
import unix

pub port Outages {
  // Why the write that's about to be made fails, if it does.
  next_write(is_sync: Bool) -> FsError?

  has_room_for(file_name: [u8]) -> Bool

  // Why nothing can be given this name, if so.
  objection_to(name: [u8]) -> FsError?
}

pub const endless = 1_000_000

// More writes than a restart or a request makes, for tests that begin an outage at each of them.
pub const most_writes = 30

// Lets `delay` writes through, and then fails `length` of them. Any change to the disk is a write.
pub data Outage {
  reason: FsError,
  delay: Size = 0,
  length: Size = endless,
  fails_syncs: Bool = false,
}

pub shared type OutagePlan {
  pub outage: Outage? = none,
  pub failed_writes: Int = 0,
  pub too_large: List<Text> = [],  // The names of files that there's no room to save.

  // What it answers to a new name with a question mark. As on FAT, looking for one just finds
  // nothing.
  pub at_question_mark: FsError? = none,
}

pub OutagePlan is Outages {
  fn next_write(edit self, is_sync: Bool) -> FsError? {
    edit outage = @outage else return none
    if outage.length == 0 or (is_sync and not outage.fails_syncs) { return none }
    if outage.delay > 0 {
      outage.delay -= 1
      return none
    }

    outage.length -= 1
    @failed_writes += 1
    outage.reason
  }

  fn has_room_for(self, file_name: [u8]) -> Bool {
    not @too_large.any(name => name.bytes == file_name)
  }

  fn objection_to(self, name: [u8]) -> FsError? {
    if name.has('?') { @at_question_mark } else { none }
  }
}

pub data FailingDisk {}

pub FailingDisk is Fs {
  forward begin, read, write, list, list_with_stat, stat_path, prefetch, mkdir_above, rename, remove

  fn mkdir(self, at: At, access: FolderAccess) -> Fs.mkdir {
    :failed(write_error() else name_error(at) else return Fs.mkdir(at, access))
  }
}

pub FailingDisk is Disk {
  forward open_like, open_to_change, open_above, save_target, draft_in_turn, draft_like
  forward create_to_replace, copy_range, read_at, read_at_yielding, resize, reserve
  forward truncate_and_reopen, size, stat_file, lock, is_locked, sync_parent, unlink, keep_open
  forward free_space, close, real_path

  fn open(self, at: At, mode: OpenMode, access: FileAccess) -> Disk.open {
    if mode is not :read | :manage and write_error() is some(reason) { return :failed(reason) }
    if mode is :create_new | :open_or_create and name_error(at) is some(reason) {
      return :failed(reason)
    }

    Disk.open(at, mode, access)
  }

  fn draft(self, folder: OpenFile, name: [u8], overwrite: Overwrite, mode: Int?) -> Disk.draft {
    if not Outages.has_room_for(name) { return :failed(:full) }
    :failed(write_error() else return Disk.draft(folder, name, overwrite, mode))
  }

  fn write_at(self, file: OpenFile, at: Int, data: [u8]) -> Disk.write_at {
    :failed(write_error() else return Disk.write_at(file, at, data))
  }

  fn publish(self, draft: OpenFile, even_if_canceled: Bool, stays_open: Bool) -> Disk.publish {
    :failed(write_error() else return Disk.publish(draft, even_if_canceled, stays_open))
  }

  fn sync(self, file: OpenFile, whole: Bool) -> Disk.sync {
    :failed(sync_error() else return Disk.sync(file, whole))
  }

  fn sync_yielding(self, file: OpenFile, whole: Bool) -> Disk.sync_yielding {
    :failed(sync_error() else return Disk.sync_yielding(file, whole))
  }
}

pub FailingDisk is FileControl {
  forward reopen, check_write_access_in, open_append, append, set_crash_log, set_crash_file
  forward make_pipe_in, remove_folder_in, swap_in, link_in, symlink_in, any_link_in, chmod_in
  forward chown_in, set_times_in, flock, send_to_drive, set_attribute, clone_file

  fn remove_in(self, folder: OpenFile, name: [u8]) -> FileControl.remove_in {
    :failed(write_error() else return FileControl.remove_in(folder, name))
  }

  fn rename_new_in(
    self,
    from_folder: OpenFile,
    from: [u8],
    to_folder: OpenFile,
    to: [u8],
  ) -> FileControl.rename_new_in {
    if Outages.objection_to(to) is some(reason) { return :failed(reason) }
    :failed(write_error() else return FileControl.rename_new_in(from_folder, from, to_folder, to))
  }

  fn sync_filesystem(self, folder: OpenFile) -> FileControl.sync_filesystem {
    :failed(sync_error() else return FileControl.sync_filesystem(folder))
  }
}

fn write_error() -> FsError? { Outages.next_write(is_sync: false) }

fn sync_error() -> FsError? { Outages.next_write(is_sync: true) }

fn name_error(at: At) -> FsError? {
  :below(_, path) = at else return none
  Outages.objection_to(path[(path.find_last('/') else -1) + 1..])
}
