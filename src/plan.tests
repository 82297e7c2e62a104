// Runs plans on generated trees, with tasks that end in a generated order.
import ./driver { Schedule, drive }
import ./protocol { Child, TreePath }

type Inode = Int where 0 <= it <= 2
type Kind = folder | file | shared(Inode)
data Seed { parent: u8, kind: Kind, is_broken: Bool, is_listed_only: Bool, stays_open: Bool }

data Node {
  path: Text,
  name: Text,
  parent: Text?,
  kind: Kind,
  is_broken: Bool = false,
  is_listed_only: Bool = false,
  stays_open: Bool = false,
}

// Puts each seed in one of the folders before it.
fn grow_tree(seeds: [Seed]) -> List<Node> {
  var nodes: List<Node> = [Node { path: "", name: "", parent: none, kind: :folder }]
  for index, seed in seeds {
    folders = nodes.filter(node => node.kind is :folder)
    parent = folders[Int(seed.parent) % folders.size].path
    path = if parent.is_empty() { "{index}" } else { "{parent}/{index}" }
    nodes.push(Node {
      path,
      name: "{index}",
      parent,
      kind: seed.kind,
      is_broken: seed.is_broken,
      is_listed_only: seed.is_listed_only,
      stays_open: seed.stays_open,
    })
  }

  nodes
}

fn is_inside(path: Str, folder: Str) -> Bool {
  path != folder and (folder.is_empty() or path.starts_with("{folder}/"))
}

// Stands in for the workers and the disk.
type World {
  nodes: List<Node>,
  opened: Set<Text> = Set(),
  settled: Set<Text> = Set(),
  copies: Map<Int, TreePath> = Map(),
}

fn World.node(self, path: [u8]) -> Node {
  copy (@nodes.first_where(node => node.path.bytes == path) else panic("a path isn't in the tree"))
}

fn World.check_start(self, task: CopyTask) {
  node = @node(task.path)
  if node.parent is some(parent) { expect @opened.has(parent) }
  if task.action is :finalize {
    expect @nodes.all(other => not is_inside(other.path, node.path) or @settled.has(other.path))
    expect node.stays_open or @nodes.all(other => other.kind is :folder or @settled.has(other.path))
  }

  if task.action is :link_to(first) {
    expect node.kind is :shared(inode) and @copies.get(inode) == first
    above = @nodes.filter(folder => is_inside(@node(first).path, folder.path))
    expect above.all(folder => folder.stays_open or not @settled.has(folder.path))
  }
}

fn World.finish(edit self, task: CopyTask) -> CopyOutcome {
  node = @node(task.path)
  if node.kind is :folder and task.action is :visit {
    expect @opened.add(node.path)
    children = @nodes.filter(child => child.parent == node.path)
    var listing = Listing { stays_open: node.stays_open }
    for child in children {
      if child.is_listed_only or child.is_broken or child.kind is :folder {
        listing.rest.push(Child { name: child.name.bytes })
      } else if child.kind is :shared(inode) {
        listing.rest.push(Child { name: child.name.bytes, file: FileKey { device: 1, inode } })
      } else {
        expect @settled.add(child.path)
        listing.copied_count += 1
      }
    }

    return :folder(listing)
  }

  if node.kind is :shared(inode) {
    if task.action is :visit { return :shared(FileKey { device: 1, inode }) }
    if task.action is :copy_first and not node.is_broken {
      expect not @copies.has(inode)
      @copies[inode] = task.path
    }
  }

  expect @settled.add(node.path)
  if node.is_broken { :failed("broken") } else { :done }
}

test "every entry is settled once, in a safe order" (seeds: List<Seed>, choices: List<u8>) {
  var world = World { nodes: grow_tree(seeds) }, plan = Plan.new(is_postponing: each(false, true))
  var running = List<Id>(), turn = 0
  while not plan.is_finished() {
    if plan.is_postponing and running.is_empty() and plan.ready_count() == 0 {
      expect world.copies.is_empty()
      plan.resume()
    }

    while plan.take_ready() is some(id) {
      world.check_start(plan.task(id, is_retry: false))
      running.push(id)
    }

    expect running.size > 0
    id = running.remove(Int(choices.get(turn) else 0) % running.size)
    plan.record(id, world.finish(plan.task(id, is_retry: false)))
    turn += 1
  }

  expect running.is_empty() and plan.take_ready() is none
  expect world.settled.size == world.nodes.size and plan.entry_count == world.nodes.size
  expect plan.failures.size == world.nodes.count(node => node.is_broken)
}

test "a file with many names, which all fail, takes one try for each" {
  name_count = 30_000
  var plan = Plan.new()
  expect plan.take_ready() == 0
  rest = List.filled_by(name_count, number => Child { name: "{number}".into_bytes() })
  plan.record(0, :folder(Listing { rest }))
  var names = List<Id>()
  while plan.take_ready() is some(id) { names.push(id) }
  for id in names { plan.record(id, :shared(FileKey { device: 1, inode: 1 })) }

  for _ in names {
    id = plan.take_ready() else panic("no name took over")
    expect plan.task(id, is_retry: false).action is :copy_first and plan.ready_count() == 0
    plan.give_up(id, "broken")
  }

  expect plan.failures.size == name_count and plan.take_ready() == 0
}

test "a name is linked to a copy that's adopted after the name was found" {
  file = FileKey { device: 1, inode: 1 }
  var plan = Plan.new(is_postponing: true)
  expect plan.take_ready() == 0
  plan.record(0, :folder(Listing { rest: [Child { name: "new".bytes, file }] }))
  expect plan.take_ready() is none and not plan.is_finished()

  for path in ["kept", "also kept"] { plan.adopt(file, path) }
  plan.resume()
  expect plan.take_ready() == 1
  expect plan.task(1, is_retry: false).action == :link_to("kept".bytes)
}

test "a folder that expects late names waits for them, and so does one that would shut" {
  is_known_early = each(false, true)
  var plan = Plan.new(is_postponing: true)
  expect plan.take_ready() == 0
  plan.record(0, :folder(Listing {
    rest: ["shut", "open"].map(name => Child { name: name.bytes }),
  }))

  expect plan.take_ready() == 2
  if is_known_early {
    plan.expect_late_names(2)
    plan.record(2, :folder(Listing { stays_open: true }))
  } else {
    plan.record(2, :folder(Listing { rest: [Child { name: "kept".bytes }], stays_open: true }))
    expect plan.take_ready() == 3
    plan.expect_late_names(2)
    plan.record(3, :done)
  }

  expect plan.take_ready() == 1
  plan.record(1, :folder(Listing {}))
  expect plan.take_ready() is none and not plan.is_finished()

  plan.add_late(2, Child { name: "late".bytes, file: FileKey { device: 1, inode: 1 } })
  plan.resume()
  var paths = List<Text>()
  drive(edit plan, :plain, Schedule {}, task => {
    paths.push(task.path.utf8_lossy())
    :done
  })

  expect paths == ["open/late", "open", "shut", ""] and plan.is_finished()
}
