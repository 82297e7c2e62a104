// Removes what only the destination has, inside a worker. It goes by paths, and not by recursion,
// so a tree may have any depth.
import file_details
import unix { Metadata }
import ./changes { make_private, remove, set_mode }
import ./exclusions { Exclusions }
import ./protocol { Failure, Name, Removals, TreePath, last_name, path_below }
import ./scratch { is_scratch }
import ./top { Top }
import ./tree { Place, Tree }

pub type Remover {
  destination: Tree,
  source_top: Metadata,
  exclusions: Exclusions,
  levels: List<Level> = [],  // The folders that are being emptied, each inside the one before.
}
  claim every level in @levels { not @exclusions.covers(last_name(level.path)) }

// `had` is what the folder was like before it was made private, if it had to be.
data Level { path: TreePath, had: Metadata? = none }

// A path to remove. A folder that holds anything comes up a second time, after all that's in it.
data Step { path: TreePath, is_second_try: Bool = false }

pub fn Remover.open(source: Top, destination: Top, exclusions: Exclusions) -> Remover {
  Remover {
    destination: Tree(destination.open_to_edit().into_handle()),
    source_top: file_details.metadata_of(source.open_to_read()),
    exclusions,
  }
}

// Removes the entry with all that's inside, or else just the scratch files among those. What's
// excluded stays, and isn't entered.
pub fn Remover.clear(edit self, path: [u8], may_delete: Bool, edit removals: Removals) {
  // Without leave to delete, it changes nothing but scratch files.
  claim before FileControl.remove_in(_, name) { may_delete or is_scratch(name) }
  claim may_delete or FileControl.chmod_in never called

  // It removes no excluded name but a scratch file's, and neither lists nor changes such a folder.
  claim before FileControl.remove_in(_, name) {
    not (old @exclusions).covers(name) or is_scratch(name)
  }

  claim before Place.open(folder, _) { not (old @exclusions).covers(folder.name) }
  claim before FileControl.chmod_in(_, name, _) { not (old @exclusions).covers(name) }

  var steps: List<Step> = [Step { path }]
  while steps.pop() is some(step) {
    if may_delete {
      @remove(step, edit steps, edit removals) catch reason {
        removals.failures.push(Failure { path: step.path, reason: "{reason}" })
      }
    } else {
      // What can't be searched is listed as not in the source either way.
      @sweep(step.path, edit steps) catch _ {}
    }
  }
}

// Removes a folder that has to give way, after clearing each entry in it.
pub fn Remover.remove_folder(edit self, path: [u8], may_delete: Bool, edit removals: Removals) {
  folder = @destination.locate_afresh(path)
  remove(folder) catch :not_empty {
    for name in if may_delete { @enter(path) } else { @names_to_sweep(folder) } {
      @clear(path_below(path, name), may_delete, edit removals)
    }

    if may_delete { @leave(path) }

    // If the folder has been moved away, its name is free.
    emptied = @destination.locate_afresh(path)
    remove(emptied) catch :missing {}
  }
}

// Removes the scratch file at that path, if it can.
pub fn Remover.remove_draft(edit self, path: [u8]) {
  _ = remove_if_scratch(@destination.locate_afresh(path))
}

fn Remover.remove(edit self, step: Step, edit steps: List<Step>, edit removals: Removals) {
  @leave(step.path)

  // What has been moved away with its folder is as good as removed.
  place = @destination.locate_afresh(step.path) catch :missing | :not_folder { return }

  // A scratch file isn't the user's, so it goes whatever pattern matches it.
  is_excluded = @exclusions.has(place.name)
  if is_excluded and not is_scratch(place.name) { return }

  // Trying first means that a folder is only emptied if it can then go. A bind mount can't.
  match FileControl.remove_in(place.folder, place.name) {
    :done => if not is_scratch(place.name) { removals.count += 1 }
    :failed(:missing) => {}
    :failed(:denied) if @open_up() => steps.push(step)
    :failed(_) if is_excluded => {}
    :failed(:not_empty) if not step.is_second_try => {
      names = @enter(step.path)
      steps.push(Step { ..step, is_second_try: true })
      for name in names { steps.push(Step { path: path_below(step.path, name) }) }
    }
    :failed(reason) => fail reason
  }
}

// Starts on a folder, and returns the names to remove from it. Unless this fails, `leave` follows.
fn Remover.enter(edit self, path: [u8]) -> List<Name> {
  require not @exclusions.has(last_name(path))

  @levels.push(Level { path })
  loop {
    return @names_to_remove(path) catch reason {
      if reason is :denied and @open_up() { continue }
      @leave(path)
      fail reason
    }
  }
}

fn Remover.names_to_remove(edit self, path: [u8]) -> List<Name> {
  folder = @destination.locate(path)
  if not @may_enter(folder, folder.metadata()) { return [] }
  tree.entries_in(folder.open(:read)).map(entry => entry.name)
}

// Makes the folder that's being emptied private, if its mode may be why something was denied.
// Returns whether it's worth another try. Waiting for a denial spares each folder that needs no
// change, since a kill would leave it private, and it may lose a set-group-id bit for good.
fn Remover.open_up(edit self) -> Bool {
  edit level = @levels.last() else return false
  if level.had is not none { return false }
  {
    folder = @destination.locate_afresh(level.path)
    metadata = folder.metadata()

    // Its owner needs every right, and Stet restricts changes in a sticky folder.
    if metadata.kind is not :folder or (metadata.mode & 0o1700) == 0o700 { return false }
    make_private(folder, metadata)
    level.had = metadata
    true
  } catch _ {
    false
  }
}

// If that's the folder being emptied, it gets its mode back, and with that its access list.
fn Remover.leave(edit self, path: [u8]) {
  if @levels.last()?.path != path { return }
  had = @levels.pop()?.had else return
  folder = @destination.locate_afresh(path) catch :missing | :not_folder { return }
  if folder.find() is some(found) and found.is_same_file(had) and found.mode != had.mode {
    set_mode(folder, had.mode)
  }
}

// A folder that the source has lost since an update was killed may still hold its scratch files.
fn Remover.sweep(edit self, path: [u8], edit steps: List<Step>) {
  var place = @destination.locate(path)
  if is_scratch(place.name) { place = @destination.locate_afresh(path) }
  if remove_if_scratch(place) or @exclusions.has(place.name) { return }
  for name in @names_to_sweep(place) { steps.push(Step { path: path_below(path, name) }) }
}

fn Remover.names_to_sweep(self, folder: Place) -> List<Name> {
  if not @may_enter(folder, folder.metadata()) { return [] }
  tree.entries_in(folder.open(:read))
    .filter(entry => entry.kind is :folder | :unknown or is_scratch(entry.name))
    .map(entry => entry.name)
}

// A mount can show what's outside the destination, and even the source.
fn Remover.may_enter(self, place: Place, metadata: Metadata) -> Bool {
  metadata.kind is :folder
    and not metadata.is_same_file(@source_top)
    and metadata.device == Place { ..place, name: [] }.metadata().device
}

// Returns whether it was one, and is gone. One that stays is listed by the closing comparison.
pub fn remove_if_scratch(place: Place) -> Bool {
  is_scratch(place.name) and FileControl.remove_in(place.folder, place.name) is :done
}
