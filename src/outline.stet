// The topics as a tree that folds, and the cursor in it.
import ./moves { Move }
import ./names { Name, Word }
import ./plans { Plan }
import ./topics { TopicId }

// The outline starts with as many whole levels open as fit in this many rows.
const first_rows = 60

// A branch is the first `depth` words of any topic in it. The one at depth 0 is the whole tree.
pub data Node {
  depth: Size,
  // The branch's first topic in order of names, which is the branch itself if that's a topic.
  first: TopicId,
  topic_count: Size = 0,
  renamed_count: Size = 0,
  // The position of the next node that isn't inside this one.
  end: Size = 0,
}

pub type Outline {
  plan: Frozen<Plan>,
  // Each node comes before those inside it.
  nodes: Frozen<List<Node>>,
  open: Frozen<Set<Name>>,
  // The positions of the nodes that aren't folded away.
  rows: Frozen<List<Size>> = Frozen.of([]),
  pub readonly cursor: Size = 0,
}

pub fn Outline.new(plan: Frozen<Plan>) -> Outline {
  require plan.topics.names.size > 0

  nodes = nodes_of(plan)
  var open_depth = 1
  while nodes.any(node => node.depth > open_depth)
      and nodes.count(node => node.depth <= open_depth + 1) <= first_rows {
    open_depth += 1
  }

  open = Set.of(
    nodes
      .filter(node => node.depth < open_depth)
      .map(node => copy plan.topics.names[node.first][..node.depth])
  )
  var outline = Outline { plan, nodes: Frozen.of(nodes), open: Frozen.of(open) }
  outline.lay_out()
  outline
}

// Shows the plan that a move has led to, with the cursor where the branch has gone.
pub fn Outline.show_move(edit self, plan: Frozen<Plan>, move: Move) {
  // The old names stay open too, in case the move is undone.
  // Those that are left from earlier trees aren't renamed, or each move could double the set.
  renamed = @nodes.value.filter(node => @is_open(node)).map(node => move.rename(@branch(node)))
  @open.edit_value(open => open.extend(renamed))
  @show(plan, move.rename(move.branch()))
}

// Shows another plan, with the cursor on one of its branches.
pub fn Outline.show(edit self, plan: Frozen<Plan>, branch: [Word]) {
  @plan = plan
  @nodes = Frozen.of(nodes_of(plan))
  @open.edit_value(open => for depth in 0..branch.size { open.add(branch[..depth]) })
  @lay_out()

  // A saved move may name a branch that has since lost all of its topics.
  @cursor = @rows.value.find_where(position => @branch(@nodes.value[position]) == branch) else 0
}

fn nodes_of(plan: Plan) -> List<Node> {
  known = plan.topics.names
  var nodes = List<Node>(), trail = List<Size>(), previous = known[0][..0]
  for id in List.filled_by(known.size, id => id).sorted_by(id => known[id][..]) {
    name = known[id][..]
    var shared = 0
    while shared < min(name.size, previous.size) and name[shared] == previous[shared] {
      shared += 1
    }

    // The trail leads from the root to this topic, with a node for each depth.
    trail.truncate(shared + 1)
    for depth in trail.size..=name.size {
      trail.push(nodes.size)
      nodes.push(Node { depth, first: id })
    }

    is_renamed = plan.is_renamed(id)
    for position in trail {
      nodes[position].topic_count += 1
      if is_renamed { nodes[position].renamed_count += 1 }
      nodes[position].end = nodes.size
    }

    previous = name
  }

  nodes
}

fn Outline.lay_out(edit self) {
  var rows = List<Size>(), position = 0
  while @nodes.value.get(position) is some(node) {
    rows.push(position)
    position = if @is_open(node) { position + 1 } else { node.end }
  }

  @rows = Frozen.of(rows)
}

pub fn Outline.row_count(self) -> Size { @rows.value.size }

pub fn Outline.node_at(self, row: Size) -> Node { @nodes.value[@rows.value[row]] }

pub fn Outline.selected(self) -> Node { @node_at(@cursor) }

pub fn Outline.branch(self, node: Node) -> [Word] { @plan.topics.names[node.first][..node.depth] }

pub fn Outline.is_topic(self, node: Node) -> Bool {
  @plan.topics.names[node.first].size == node.depth
}

pub fn Outline.is_leaf(self, node: Node) -> Bool { node.topic_count == 1 and @is_topic(node) }

pub fn Outline.is_open(self, node: Node) -> Bool {
  not @is_leaf(node) and @open.value.has(@branch(node))
}

pub fn Outline.select(edit self, row: Size) {
  require row < @row_count()

  @cursor = row
}

// Opens the selected branch, or steps into it if it's open.
pub fn Outline.go_in(edit self) {
  node = @selected()
  if @is_open(node) { @cursor += 1 } else { @set_open(copy @branch(node), true) }
}

// Folds the selected branch, or steps out to its parent if there's nothing to fold.
pub fn Outline.go_out(edit self) {
  node = @selected()
  if @is_open(node) { return @set_open(copy @branch(node), false) }
  while @cursor > 0 and @selected().depth >= node.depth { @cursor -= 1 }
}

fn Outline.set_open(edit self, branch: Name, is_open: Bool) {
  _ = @open.edit_value(open => if is_open { open.add(branch) } else { open.swap_remove(branch) })
  @lay_out()
}
