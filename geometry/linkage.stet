// Single-linkage clustering: the two nearest clusters are joined, again and again, until one is
// left. It takes about n log n steps, by Borůvka's method over a tree of boxes.

import graph { UnionFind }
import ./plane { Rect }

pub data Cluster {
  bounds: Rect,
  size: Int,
  // The two clusters that were joined, or none for a single box, and the gap that was between them.
  halves: (Int, Int)?,
  gap: F64,
}

// The first clusters are the boxes, in order. The others are in order of their gaps, so each comes
// after its halves.
pub type Hierarchy { pub readonly clusters: List<Cluster> }

pub fn Hierarchy.new(boxes: [Rect]) -> Hierarchy {
  require boxes.size > 0

  var clusters = boxes.map(bounds => Cluster { bounds, size: 1, halves: none, gap: 0.0 })
  var sets = UnionFind.new(), cluster_of_set = List.filled_by(boxes.size, at => Int(at))
  for link in spanning_links(boxes).sorted_by(link => link.squared_gap) {
    first = cluster_of_set[sets.find(link.from)]
    second = cluster_of_set[sets.find(link.to)]
    _ = sets.union(link.from, link.to)
    cluster_of_set[sets.find(link.from)] = clusters.size
    clusters.push(Cluster {
      bounds: clusters[first].bounds.union(clusters[second].bounds),
      size: clusters[first].size + clusters[second].size,
      halves: (first, second),
      gap: link.squared_gap.sqrt(),
    })
  }

  Hierarchy { clusters }
}

pub fn Hierarchy.root(self) -> Int { @clusters.size - 1 }

// The positions of a cluster's boxes, in rising order.
pub fn Hierarchy.members(self, cluster: Int) -> List<Int> {
  var members = List<Int>(), pending: List<Int> = [cluster]
  while pending.pop() is some(next) {
    if @clusters[next].halves is some((first, second)) {
      pending.extend([first, second])
    } else {
      members.push(next)
    }
  }

  members.sort()
  members
}

// The cluster that one grows into, by the joins that cross no more than a gap.
pub fn Hierarchy.joined_within(self, cluster: Int, gap: F64) -> Int {
  var joined = cluster
  for at in cluster + 1..@clusters.size {
    if @clusters[at].gap > gap { break }
    if @clusters[at].halves is some((first, second)) and (first == joined or second == joined) {
      joined = at
    }
  }

  joined
}

// Given a value for each box, returns the total for each cluster.
pub fn Hierarchy.totals(self, take values: List<F64>) -> List<F64> {
  for cluster in @clusters {
    if cluster.halves is some((first, second)) { values.push(values[first] + values[second]) }
  }

  values
}

data Link { from: Int, to: Int, squared_gap: F64 }

// The shortest links that connect all the boxes. In each round, every set of connected boxes takes
// its shortest link to another, which at least halves the number of sets.
fn spanning_links(boxes: [Rect]) -> List<Link> {
  var tree = BoxTree.new(boxes), sets = UnionFind.new(), links = List<Link>()
  for _ in 0..64 {
    if links.size == boxes.size - 1 { return links }
    tree.label(edit sets)

    var shortest = List.filled(boxes.size, Link { from: 0, to: 0, squared_gap: F64.infinity() })
    var pending: List<Int> = [tree.root()]
    while pending.pop() is some(at) {
      node = tree.nodes[at]
      if node.set is some(set) {
        tree.shorten_from_node(edit shortest[set], at, tree.root())
      } else if node.children is some((low, high)) {
        pending.extend([high, low])
      } else {
        for entry in tree.entries[node.start..node.end] {
          tree.shorten(edit shortest[entry.set], entry, tree.root())
        }
      }
    }

    for link in shortest {
      if link.squared_gap.is_finite() and sets.union(link.from, link.to) { links.push(link) }
    }
  }

  panic("the gaps between boxes aren't finite")
}

const leaf_size = 8

data Entry { box: Rect, position: Int, set: Int }

// A node holds entries[start..end]. It has a set if they're all in the same one.
data Node { bounds: Rect, start: Int, end: Int, children: (Int, Int)?, set: Int? = none }

// A node comes after its children, so the root is last.
data BoxTree { entries: List<Entry>, nodes: List<Node> }

fn BoxTree.new(boxes: [Rect]) -> BoxTree {
  entries = List.filled_by(boxes.size, at => Entry { box: boxes[at], position: at, set: at })
  var tree = BoxTree { entries, nodes: [] }
  _ = tree.add_node(0, boxes.size, 0)
  tree
}

fn BoxTree.root(self) -> Int { @nodes.size - 1 }

// Below this depth, nodes are split by count, so that wildly uneven boxes can't make a deep tree.
const max_spatial_depth = 64

fn BoxTree.add_node(edit self, start: Int, end: Int, depth: Int) -> Int {
  var bounds = @entries[start].box, children: (Int, Int)? = none
  for entry in @entries[start..end] { bounds = bounds.union(entry.box) }
  if end - start > leaf_size {
    middle = start + partition(edit @entries[start..end], depth > max_spatial_depth)

    // allow(may-not-terminate): each half is smaller, and max_spatial_depth keeps the tree shallow.
    children = (@add_node(start, middle, depth + 1), @add_node(middle, end, depth + 1))
  }

  @nodes.push(Node { bounds, start, end, children })
  @nodes.size - 1
}

// Cuts the spread of the entries' centers in half, or else their count. Moves the low ones first,
// and counts those, which are never all or none.
fn partition(edit entries: [Entry], by_count: Bool) -> Int {
  var spread = Rect.at(entries[0].box.center()), widths = 0.0, heights = 0.0
  for entry in entries {
    spread = spread.union(Rect.at(entry.box.center()))
    widths += entry.box.width()
    heights += entry.box.height()
  }

  // A cut doesn't part boxes that are longer that way than their centers are spread.
  count = F64(entries.size)
  is_wide = spread.width() - widths / count >= spread.height() - heights / count
  cut = center_along(spread, is_wide)
  var low_count = 0
  for at in 0..entries.size {
    if center_along(entries[at].box, is_wide) < cut {
      entries.swap(at, low_count)
      low_count += 1
    }
  }

  if 0 < low_count < entries.size and not by_count { return low_count }
  entries.sort_by(entry => center_along(entry.box, is_wide))
  entries.size / 2
}

fn center_along(box: Rect, is_wide: Bool) -> F64 {
  if is_wide { box.center().x } else { box.center().y }
}

fn BoxTree.label(edit self, edit sets: UnionFind) {
  for edit entry in @entries { entry.set = sets.find(entry.position) }
  for at in 0..@nodes.size {
    node = @nodes[at]
    set = @entries[node.start].set
    is_one_set = match node.children {
      some((low, high)) => @nodes[low].set == set and @nodes[high].set == set
      none => @entries[node.start..node.end].all(entry => entry.set == set)
    }

    @nodes[at].set = if is_one_set { set } else { none }
  }
}

// Replaces a link if the node has an entry of another set that's nearer to this one.
fn BoxTree.shorten(self, edit link: Link, from: Entry, at: Int) {
  node = @nodes[at]
  if node.children is some((low, high)) {
    var nearer = (low, @squared_gap(low, from)), farther = (high, @squared_gap(high, from))
    if farther.1 < nearer.1 { swap(edit nearer, edit farther) }

    // allow(may-not-terminate): this goes down the tree, which is shallow.
    if nearer.1 < link.squared_gap { @shorten(edit link, from, nearer.0) }
    if farther.1 < link.squared_gap { @shorten(edit link, from, farther.0) }
    return
  }

  for entry in @entries[node.start..node.end] {
    squared_gap = entry.box.squared_gap(from.box)
    if entry.set != from.set and squared_gap < link.squared_gap {
      link = Link { from: from.position, to: entry.position, squared_gap }
    }
  }
}

// The same for all the entries of a node that's in one set. One by one, a tight cluster's entries
// would each have to look at everything that's about as far away.
fn BoxTree.shorten_from_node(self, edit link: Link, own: Int, other: Int) {
  (from, to) = (@nodes[own], @nodes[other])
  if to.set == from.set or from.bounds.squared_gap(to.bounds) >= link.squared_gap { return }

  // allow(may-not-terminate): this goes down the tree, which is shallow.
  if from.children is some(halves) and from.bounds.longer_side() > to.bounds.longer_side() {
    for half in @nearer_first(halves, to.bounds) { @shorten_from_node(edit link, half, other) }
  } else if to.children is some(halves) {
    for half in @nearer_first(halves, from.bounds) { @shorten_from_node(edit link, own, half) }
  } else {
    for entry in @entries[to.start..to.end] {
      if @squared_gap(own, entry) < link.squared_gap { @shorten(edit link, entry, own) }
    }
  }
}

fn BoxTree.nearer_first(self, halves: (Int, Int), box: Rect) -> [Int; 2] {
  (low, high) = halves
  is_low_nearer = @nodes[low].bounds.squared_gap(box) <= @nodes[high].bounds.squared_gap(box)
  if is_low_nearer { [low, high] } else { [high, low] }
}

// A node that's all in the entry's own set is as good as infinitely far.
fn BoxTree.squared_gap(self, at: Int, from: Entry) -> F64 {
  node = @nodes[at]
  if node.set == from.set { F64.infinity() } else { node.bounds.squared_gap(from.box) }
}
