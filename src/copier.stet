// Carries out a copy's tasks, inside a worker.
import file_details
import io
import system { FsError, OpenFile }
import unix { Metadata }
import ./attributes
import ./protocol { Action, CopyOutcome, CopyTask }
import ./tree { Place, Tree, has_same_owner }

const empty_block: [u8; 4096] = [0; 4096]

pub type Copier {
  source: Tree,
  destination: Tree,
  first_copies: Tree,  // The destination again, since a link needs two of its folders open.
  destination_top: Metadata,
  buffer: List<u8>,
}

table Refusal  | message: Str {
  special_file | "devices and sockets can't be copied"
  replaced     | "it was replaced while it was being copied"
  own_output   | "it is the destination"
}

pub fn Copier.open(source: Path, destination: Path) -> Copier {
  top = io.Folder.open_to_edit(destination)
  Copier {
    destination_top: file_details.metadata_of(top),
    source: Tree(io.Folder.open_to_read(source).into_handle()),
    destination: Tree(top.into_handle()),
    first_copies: Tree(io.Folder.open_to_edit(destination).into_handle()),
    buffer: tree.new_buffer(),
  }
}

pub fn Copier.perform(edit self, task: CopyTask) -> CopyOutcome {
  @attempt(task) catch e {
    match e {
      FsError(reason) => :failed("{reason}")
      Refusal(refusal) => :failed(refusal.message)
    }
  }
}

fn Copier.attempt(edit self, task: CopyTask) -> CopyOutcome {
  from = @source.locate(task.path)
  to = @destination.locate(task.path)
  if task.is_retry { undo_earlier_try(to, task.action) }
  match task.action {
    :visit => {
      metadata = from.metadata()

      // A bind mount can put the destination inside the source, although their paths are apart.
      if metadata.is_same_file(@destination_top) { fail Refusal.own_output }
      if metadata.kind is :folder { return start_folder(from, to) }
      if tree.has_other_names(metadata) { return :shared(tree.key_of(metadata)) }
      @copy_entry(from, to, metadata)
    }
    :copy_first => @copy_entry(from, to, from.metadata())
    :link_to(path) => {
      first = @first_copies.locate(path)
      if FileControl.link_in(first.folder, first.name, to.folder, to.name) is :failed(reason) {
        fail reason
      }
    }
    :finalize => {
      original = from.open(:read)
      tags = attributes.attribute_names(original)
      copy_details(original, to.open(:manage), tree.metadata_of(original), tags)
    }
  }

  :done
}

// What a dead worker made can be removed, since nothing is put in a folder or linked to a file
// until the coordinator has heard that it was made.
fn undo_earlier_try(to: Place, action: Action) {
  if action is :finalize or to.is_top() {
    set_mode(to, 0o700)
  } else if FileControl.remove_in(to.folder, to.name) is :failed(reason)
      and reason is not :missing {
    fail reason
  }
}

// Until it's finalized, the new folder is writable, and private to this user. The coordinator has
// made the top.
fn start_folder(from: Place, to: Place) -> CopyOutcome {
  names = tree.names_in(from.open(:read))
  if not to.is_top() and Fs.mkdir(:below(to.folder, to.name), :private) is :failed(reason) {
    fail reason
  }

  :folder(names)
}

fn Copier.copy_entry(edit self, from: Place, to: Place, metadata: Metadata) {
  match metadata.kind {
    :file => return @copy_file(from, to)
    :link => if FileControl.any_link_in(from.link_target(), to.folder, to.name) is :failed(reason) {
      fail reason
    }
    :pipe => if FileControl.make_pipe_in(to.folder, to.name, 0o600) is :failed(reason) {
      fail reason
    }
    :folder => fail Refusal.replaced
    :socket | :char_device | :block_device | :unknown => fail Refusal.special_file
  }

  finish_or_remove(to, () => {
    keeps_owner = has_same_owner(to.metadata(), metadata) or set_owner(to, metadata)
    if metadata.kind is not :link { set_mode(to, safe_mode(metadata.mode, keeps_owner)) }
    set_times(to, metadata)
  })
}

fn Copier.copy_file(edit self, from: Place, to: Place) {
  original = from.open(:read)

  // This comes from the open file, so it belongs to these bytes even if the name was just reused.
  metadata = tree.metadata_of(original)
  tags = attributes.attribute_names(original)

  // Most files can be made with their final mode, but attributes are only set on a writable one.
  duplicate = to.create(if tags.is_empty() { metadata.mode & 0o777 } else { 0o600 })
  finish_or_remove(to, () => {
    copy_contents(
      original,
      duplicate,
      edit @buffer,
      is_sparse: metadata.blocks < metadata.size / 512,
    )
    copy_details(original, duplicate, metadata, tags)
    if Disk.close(duplicate) is :failed(reason) { fail reason }
  })
}

// Leaves no half-made entry that could be taken for a whole one.
fn finish_or_remove(made: Place, finish: fn() fails FsError) {
  finish() catch reason {
    // If this fails too, the closing comparison shows what's left.
    _ = FileControl.remove_in(made.folder, made.name)
    fail reason
  }
}

fn copy_contents(original: OpenFile, duplicate: OpenFile, edit buffer: [u8], is_sparse: Bool) {
  var offset = 0
  loop {
    count = tree.read_at(original, offset, edit buffer)
    if is_sparse {
      write_around_holes(duplicate, offset, buffer[..count])
    } else {
      duplicate.write_at(offset, buffer[..count])
    }

    offset += count
    if count < buffer.size { break }
  }

  if is_sparse { duplicate.resize(offset) }  // It may end in a hole.
}

fn write_around_holes(file: OpenFile, offset: Int, contents: [u8]) {
  for start in 0..contents.size by empty_block.size {
    block = contents[start..].first_items(empty_block.size)
    if not empty_block.starts_with(block) { file.write_at(offset + start, block) }
  }
}

// Changes only what isn't right already. `tags` names the original's attributes.
fn copy_details(original: OpenFile, duplicate: OpenFile, metadata: Metadata, tags: [Text]) {
  itself = Place { folder: duplicate.id(), name: [] }
  made = tree.metadata_of(duplicate)

  // A change of owner clears capabilities and set-id bits, so it comes first.
  keeps_owner = has_same_owner(made, metadata) or set_owner(itself, metadata)
  attributes.copy_attributes(original, duplicate, tags)
  mode = safe_mode(metadata.mode, keeps_owner)
  if mode != made.mode or not tags.is_empty() { set_mode(itself, mode) }
  set_times(itself, metadata)
}

fn set_mode(to: Place, mode: Int) {
  if FileControl.chmod_in(to.folder, to.name, mode) is :failed(reason) { fail reason }
}

fn set_times(to: Place, metadata: Metadata) {
  if FileControl.set_times_in(to.folder, to.name, metadata.modified, metadata.accessed)
      is :failed(reason) {
    fail reason
  }
}

// Returns false if this user may not give the entry that owner and group.
fn set_owner(to: Place, metadata: Metadata) -> Bool {
  :failed(reason) =
    FileControl.chown_in(to.folder, to.name, metadata.user, metadata.group) else return true
  if reason is not :denied | :invalid | :unsupported { fail reason }

  // The group alone may still be allowed. The closing comparison lists the entry either way.
  _ = FileControl.chown_in(to.folder, to.name, none, metadata.group)
  false
}

fn safe_mode(mode: Int, keeps_owner: Bool) -> Int {
  require 0 <= mode <= 0o7777
  claim if keeps_owner { result == mode } else { (result & 0o1777) == (mode & 0o1777) }

  // Someone else's set-id program never comes to run with this user's rights.
  claim keeps_owner or (result & 0o6000) == 0

  if keeps_owner { mode } else { mode & 0o1777 }
}
