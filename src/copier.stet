// Carries out a copy's tasks, inside a worker.
import file_details
import system { FileKind, FsError, OpenFile }
import unix { Metadata }
import ./attributes
import ./changes { finish_or_remove, is_private, link, make_folder, remove, set_mode }
import ./exclusions { Exclusions }
import ./pace
import ./protocol { Child, CopyOutcome, CopyTask, FileKey, Listing, Name, joined, path_below }
import ./top { Top }
import ./tree { Place, Tree, has_same_owner, leads_to }

const empty_block: [u8; 4096] = [0; 4096]

pub type Copier {
  source: Tree,
  destination: Tree,
  first_copies: Tree,  // The destination again, since a link needs two of its folders open.
  destination_top: Metadata,
  exclusions: Exclusions,
  buffer: List<u8>,
}

type Progress = copied | shared(FileKey) | left

pub table Refusal | message: Str {
  special_file    | "devices and sockets can't be copied"
  replaced        | "it was replaced while it was being copied"
  own_output      | "it is the destination"
  own_input       | "its copy is a folder of the source"
}

pub fn Copier.open(source: Top, destination: Top, exclusions: Exclusions) -> Copier {
  top = destination.open_to_edit()
  Copier {
    destination_top: file_details.metadata_of(top),
    source: Tree(source.open_to_read().into_handle()),
    destination: Tree(top.into_handle()),
    first_copies: Tree(destination.open_to_edit().into_handle()),
    exclusions,
    buffer: tree.new_buffer(),
  }
}

pub fn Copier.perform(edit self, task: CopyTask) -> CopyOutcome {
  claim result is :failed(_) or any Copier.attempt returned outcome { outcome == result }

  @attempt(task) catch e {
    match e {
      FsError(reason) => :failed("{reason}")
      Refusal(refusal) => :failed(refusal.message)
    }
  }
}

fn Copier.attempt(edit self, task: CopyTask) -> CopyOutcome {
  // A link is made only when the task says so, from the task's first copy to its own path.
  claim before FileControl.link_in(first_folder, first_name, folder, name) {
    task.action is :link_to(first)
      and leads_to(first, Place { folder: first_folder, name: first_name })
      and leads_to(task.path, Place { folder, name })
  }

  // A file with other names is only copied when the plan says so.
  claim before Copier.copy_entry(_, _, _, metadata) {
    metadata.links <= 1 or task.action is :copy_first
  }

  // A task is only reported as done once that has worked.
  claim if succeeds and result is :done {
    match task.action {
      :visit | :copy_first => Copier.copy_entry returned _
      :link_to(_) => FileControl.link_in returned :done
      :finalize => copy_details returned _
    }
  }

  claim before copy_details(original, _, _, tags) { are_tags_of(original, tags) }

  claim if succeeds and result is :folder(listing) {
    any Copier.start_folder returned started { started == listing }
  }

  from = @source.locate(task.path)
  if task.is_retry { @undo_earlier_try(task) }
  to = @destination.locate_afresh(task.path)
  match task.action {
    :visit => {
      metadata = from.metadata()

      // A bind mount can put the destination inside the source, although their paths are apart.
      if metadata.is_same_file(@destination_top) { fail Refusal.own_output }
      if metadata.kind is :folder { return :folder(@start_folder(from, to, metadata, task)) }

      if tree.has_other_names(metadata) { return :shared(tree.key_of(metadata)) }
      @copy_entry(from, to, metadata)
    }
    :copy_first => @copy_entry(from, to, from.metadata())
    :link_to(path) => link(@first_copies.locate_afresh(path), to)
    :finalize => {
      original = from.open(:read)
      tags = attributes.attribute_names(original)
      copy_details(original, to.open(:manage), tree.metadata_of(original), tags)
    }
  }

  :done
}

spec fn are_tags_of(file: OpenFile, tags: [Name]) -> Bool {
  any attributes.attribute_names(asked) returned names { identical(asked, file) and names == tags }
}

// What a dead worker made can be removed, since no other task puts anything in a folder or links to
// a file until the coordinator has heard that it was made.
fn Copier.undo_earlier_try(edit self, task: CopyTask) {
  to = @destination.locate_afresh(task.path)
  if task.action is :finalize {
    // A needless change of mode could cost a set-group-id bit that this user can't set again.
    if (to.metadata().mode & 0o700) != 0o700 { set_mode(to, 0o700) }
    return
  }

  made = to.metadata() catch :missing { return }
  if made.kind is :folder {
    for entry in tree.entries_in(to.open(:read)) {
      remove(@destination.locate_afresh(path_below(task.path, entry.name)))
    }
  }

  if not to.is_top() { remove(@destination.locate_afresh(task.path)) }
}

// Until it's finalized, the new folder is writable, and private to this user. The coordinator has
// made the top.
fn Copier.start_folder(
  edit self,
  from: Place,
  to: Place,
  metadata: Metadata,
  task: CopyTask,
) -> Listing {
  // Each name that the source's folder lists is either copied or handed back, unless it's excluded.
  claim if succeeds {
    any tree.entries_in(_) returned entries {
      result.copied_count + result.rest.size
          == entries.count(entry => not @exclusions.covers(entry.name))
        and every entry in entries {
          @exclusions.covers(entry.name) or is_accounted_for(entry.name, result)
        }
    }
  }

  // An excluded name is neither.
  claim before Copier.copy_if_simple(_, original, _, _) {
    not (old @exclusions).covers(original.name)
  }

  claim if succeeds {
    every child in result.rest { not @exclusions.covers(child.name) }
  }

  claim if succeeds and result.stays_open { Copier.stays_open(metadata: metadata) returned true }

  // The folder is left as the system made it, since what's put in it may inherit its group.
  claim before Fs.mkdir(_, access) { access is :private }
  claim never uses FileControl except [Copier.copy_if_simple]

  original = from.open(:read)
  entries = @exclusions.filter(tree.entries_in(original))
  if not to.is_top() { make_folder(to) }

  deadline = Clock.monotonic() + pace.max_folder_time
  var listing = Listing { stays_open: @stays_open(original, metadata) }
  spec listed = entries
  for index, entry in take entries {
    invariant listing.copied_count + listing.rest.size == index
    invariant every earlier in listed[..index] { is_accounted_for(earlier.name, listing) }

    // One of the entries may be what killed the last worker, so on a retry each gets its own task.
    var progress: Progress = :left
    if not task.is_retry and Clock.monotonic() < deadline {
      // The entry's own task tries again, and reports the failure.
      source = Place { folder: original.id(), name: entry.name }
      progress = @copy_if_simple(source, task.path, entry.kind) catch _ { :left }
    }

    match progress {
      :copied => listing.copied_count += 1
      :shared(file) => listing.rest.push(Child { name: take entry.name, file })
      :left => listing.rest.push(Child { name: take entry.name })
    }
  }

  listing
}

spec fn is_accounted_for(name: [u8], listing: Listing) -> Bool {
  listing.rest.any(child => child.name == name)
    or any Copier.copy_if_simple(_, from, _, _) returned :copied { from.name == name }
}

// Whether Linux lets a user with no privileges read and search a folder that has no access list.
spec fn can_enter(mode: Int, is_owner: Bool, is_in_group: Bool) -> Bool {
  (read, search) = if is_owner {
    (0o400, 0o100)
  } else if is_in_group {
    (0o040, 0o010)
  } else {
    (0o004, 0o001)
  }

  (mode & read) != 0 and (mode & search) != 0
}

// Returns true only if this user can surely read and search the folder's copy once it's finalized,
// whether or not its owner can be kept.
pub fn Copier.stays_open(self, original: OpenFile, metadata: Metadata) -> Bool {
  require 0 <= metadata.mode <= 0o7777

  // This user made the destination's top, and owns each copy whose owner can't be kept.
  spec is_own = metadata.user == @destination_top.user
  claim every keeps_owner: Bool, is_in_group: Bool {
    if result {
      can_enter(safe_mode(metadata.mode, keeps_owner), is_own or not keeps_owner, is_in_group)
    }
  }

  // Only a folder's owner can't be shut out by an access list, which is one of its attributes, or
  // by the loss of one.
  claim every keeps_owner: Bool {
    if result {
      can_enter(mode_without_list(safe_mode(metadata.mode, keeps_owner)), true, false)
    }
  }

  claim if result and not is_own {
    any attributes.attribute_names(_) returned names { names.is_empty() }
  }

  if metadata.user == @destination_top.user { return (metadata.mode & 0o500) == 0o500 }

  // An access list could make an exception of this user.
  (metadata.mode & 0o555) == 0o555
    and (attributes.attribute_names(original).is_empty() catch _ { false })
}

// Copies a small file or a symbolic link that has only this name, into the folder at that path.
fn Copier.copy_if_simple(
  edit self,
  from: Place,
  folder_path: [u8],
  listed_kind: FileKind,
) -> Progress {
  // An entry only counts as copied once that has worked, at its own path.
  spec path = joined(folder_path, from.name)
  claim if succeeds and result is :copied {
    any Copier.copy_file(_, _, _, to) returned _ { leads_to(path, to) }
      or any Copier.copy_entry(_, source, to, _) returned _ {
        source == from and leads_to(path, to)
      }
  }

  // A file with other names is left to the plan.
  claim before Copier.copy_file(_, _, metadata, _) {
    metadata.links <= 1 or Copier.copy_entry called
  }

  claim before Copier.copy_entry(_, _, _, metadata) { metadata.links <= 1 }

  if listed_kind is not :file | :link { return :left }
  original: OpenFile? = if listed_kind is :file { from.open(:read) } else { none }
  metadata = if original is some(file) { tree.metadata_of(file) } else { from.metadata() }
  if tree.has_other_names(metadata) { return :shared(tree.key_of(metadata)) }
  if metadata.kind != listed_kind or metadata.size > pace.max_small_file_bytes { return :left }
  to = @destination.locate_afresh(path_below(folder_path, from.name))
  if original is some(file) {
    @copy_file(file, metadata, to)
  } else {
    @copy_entry(from, to, metadata)
  }

  :copied
}

pub fn Copier.copy_entry(edit self, from: Place, to: Place, metadata: Metadata) {
  // A file's mode is left to `copy_details`.
  claim before set_mode(_, mode) { metadata.kind is :file or may_set(mode, metadata) }

  match metadata.kind {
    :file => {
      original = from.open(:read)

      // This comes from the open file, so it belongs to these bytes even if the name was reused.
      return @copy_file(original, tree.metadata_of(original), to)
    }
    :link => if FileControl.any_link_in(from.link_target(), to.folder, to.name) is :failed(reason) {
      fail reason
    }
    :pipe => if FileControl.make_pipe_in(to.folder, to.name, 0o600) is :failed(reason) {
      fail reason
    }
    :folder => fail Refusal.replaced
    :socket | :char_device | :block_device | :unknown => fail Refusal.special_file
  }

  finish_or_remove(to, () => {
    keeps_owner = has_same_owner(to.metadata(), metadata) or set_owner(to, metadata)
    if metadata.kind is not :link { set_mode(to, safe_mode(metadata.mode, keeps_owner)) }
    set_times(to, metadata)
  })
}

fn Copier.copy_file(edit self, original: OpenFile, metadata: Metadata, to: Place) {
  // A file that may have an access list starts out private.
  claim before Place.create(_, mode) { is_private(mode) or are_tags_of(original, []) }

  tags = attributes.attribute_names(original)

  // Most files can be made with their final mode, but attributes are only set on a writable one.
  duplicate = to.create(if tags.is_empty() { metadata.mode & 0o777 } else { 0o600 })
  finish_or_remove(to, () => {
    copy_contents(
      original,
      duplicate,
      edit @buffer,
      is_sparse: metadata.blocks < metadata.size / 512,
    )
    copy_details(original, duplicate, metadata, tags)
    if Disk.close(duplicate) is :failed(reason) { fail reason }
  })
}

fn copy_contents(original: OpenFile, duplicate: OpenFile, edit buffer: [u8], is_sparse: Bool) {
  var offset = 0
  loop {
    count = tree.read_at(original, offset, edit buffer)
    if is_sparse {
      write_around_holes(duplicate, offset, buffer[..count])
    } else {
      duplicate.write_at(offset, buffer[..count])
    }

    offset += count
    if count < buffer.size { break }
  }

  if is_sparse { duplicate.resize(offset) }  // It may end in a hole.
}

fn write_around_holes(file: OpenFile, offset: Int, contents: [u8]) {
  for start in 0..contents.size by empty_block.size {
    block = contents[start..].first_items(empty_block.size)
    if not empty_block.starts_with(block) { file.write_at(offset + start, block) }
  }
}

// Changes only what isn't right already. `tags` names the original's attributes.
fn copy_details(original: OpenFile, duplicate: OpenFile, metadata: Metadata, tags: [Name]) {
  // The mode that's set is one of those that `stays_open` allowed for.
  claim before set_mode(_, mode) {
    0 <= metadata.mode <= 0o7777 and any keeps_owner: Bool {
      mode == safe_mode(metadata.mode, keeps_owner)
        or (not tags.is_empty()
          and mode == mode_without_list(safe_mode(metadata.mode, keeps_owner)))
    }
  }

  claim before set_mode(_, mode) { may_set(mode, metadata) }

  // A mode never lets in someone whom a lost access list might have kept out.
  claim before FileControl.chmod_in(_, _, mode) {
    is_private(mode) or attributes.loses_no_list(original, duplicate, tags)
  }

  itself = Place { folder: duplicate.id(), name: [] }
  made = tree.metadata_of(duplicate)

  // A change of owner clears capabilities and set-id bits, so it comes first.
  keeps_owner = has_same_owner(made, metadata) or set_owner(itself, metadata)
  keeps_list = attributes.copy_attributes(original, duplicate, tags)
  full_mode = safe_mode(metadata.mode, keeps_owner)
  mode = if keeps_list { full_mode } else { mode_without_list(full_mode) }

  // An access list brings most of the mode with it, and looking is quicker than setting it again.
  has_mode = if attributes.has_access_list(tags) {
    tree.metadata_of(duplicate).mode == mode
  } else {
    made.mode == mode and tags.is_empty()
  }

  if not has_mode { set_mode(itself, mode) }
  set_times(itself, metadata)
}

// Set-id bits only go on a copy that was seen to have the original's owner, or was given it.
spec fn may_set(mode: Int, original: Metadata) -> Bool {
  (mode & 0o6000) == 0
    or any has_same_owner(made, _) returned _ {
      made.user == original.user and made.group == original.group
    }
    or any FileControl.chown_in(_, _, user, group) returned :done {
      user == original.user and group == original.group
    }
}

fn set_times(to: Place, metadata: Metadata) {
  if FileControl.set_times_in(to.folder, to.name, metadata.modified, metadata.accessed)
      is :failed(reason) {
    fail reason
  }
}

// Returns false if this user may not give the entry that owner and group.
fn set_owner(to: Place, metadata: Metadata) -> Bool {
  :failed(reason) =
    FileControl.chown_in(to.folder, to.name, metadata.user, metadata.group) else return true
  if reason is not :denied | :invalid | :unsupported { fail reason }

  // The group alone may still be allowed. The closing comparison lists the entry either way.
  _ = FileControl.chown_in(to.folder, to.name, none, metadata.group)
  false
}

fn safe_mode(mode: Int, keeps_owner: Bool) -> Int {
  require 0 <= mode <= 0o7777
  claim if keeps_owner { result == mode } else { (result & 0o1777) == (mode & 0o1777) }

  // Someone else's set-id program never comes to run with this user's rights.
  claim keeps_owner or (result & 0o6000) == 0

  if keeps_owner { mode } else { mode & 0o1777 }
}

// The mode for a copy that has lost its access list. With a list, the group's bits are only a limit
// on the rights that it gives, and it may keep out some of the others.
fn mode_without_list(mode: Int) -> Int {
  require 0 <= mode <= 0o7777

  // The owner's rights stay, and so do the set-id and sticky bits.
  claim is_private(result) and result / 0o100 == mode / 0o100

  mode & 0o7700
}
