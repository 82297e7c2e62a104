// Compares one entry of the source with the copy's, inside a worker.
import io
import system { FsError, OpenFile }
import unix { Metadata }
import ./attributes { attributes_of }
import ./protocol { Aspect, Findings }
import ./tree { Place, Tree }

pub type Comparer {
  source: Tree,
  destination: Tree,
  source_buffer: List<u8>,
  copy_buffer: List<u8>,
}

pub fn Comparer.open(source: Path, destination: Path) -> Comparer {
  Comparer {
    source: Tree(io.Folder.open_to_read(source).into_handle()),
    destination: Tree(io.Folder.open_to_read(destination).into_handle()),
    source_buffer: tree.new_buffer(),
    copy_buffer: tree.new_buffer(),
  }
}

pub fn Comparer.perform(edit self, path: [u8]) -> Findings uses files.read {
  var findings = Findings {}
  @examine(path, edit findings) catch reason { findings.differences.push(:unreadable("{reason}")) }
  findings
}

fn Comparer.examine(edit self, path: [u8], edit findings: Findings) {
  from = @source.locate(path)
  to = @destination.locate(path)
  original = from.metadata() catch :missing { return findings.differences.push(:extra) }
  duplicate = to.metadata() catch :missing { return findings.differences.push(:missing) }
  if original.kind != duplicate.kind { return findings.differences.push(:differs(:kind)) }

  if tree.has_other_names(original) or tree.has_other_names(duplicate) {
    findings.files = (tree.key_of(original), tree.key_of(duplicate))
  }

  note(edit findings, :mode, original.mode == duplicate.mode)
  note(edit findings, :owner, tree.has_same_owner(original, duplicate))
  note(edit findings, :time, original.modified == duplicate.modified)
  match original.kind {
    :file | :folder => @examine_open(from.open(:read), to.open(:read), original, edit findings)
    :link => note(edit findings, :target, from.link_target() == to.link_target())
    :char_device | :block_device => note(
      edit findings,
      :device,
      (original.major, original.minor) == (duplicate.major, duplicate.minor),
    )
    :pipe | :socket | :unknown => {}
  }
}

fn Comparer.examine_open(
  edit self,
  original: OpenFile,
  duplicate: OpenFile,
  metadata: Metadata,
  edit findings: Findings,
) {
  if metadata.kind is :folder {
    findings.names =
      (tree.entries_in(original) + tree.entries_in(duplicate)).map(entry => entry.name)
    findings.names.sort()
    findings.names.dedup()
  } else {
    note(edit findings, :contents, @have_same_contents(original, duplicate))
  }

  note(edit findings, :attributes, attributes_of(original) == attributes_of(duplicate))
}

fn Comparer.have_same_contents(edit self, original: OpenFile, duplicate: OpenFile) -> Bool {
  var offset = 0
  loop {
    count = tree.read_at(original, offset, edit @source_buffer)
    copy_count = tree.read_at(duplicate, offset, edit @copy_buffer)
    if @source_buffer[..count] != @copy_buffer[..copy_count] { return false }
    if count < @source_buffer.size { return true }
    offset += count
  }
}

fn note(edit findings: Findings, aspect: Aspect, is_same: Bool) {
  if not is_same { findings.differences.push(:differs(aspect)) }
}
