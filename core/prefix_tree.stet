// A radix tree, which finds the words that a text starts with. It reads the text only for as long
// as some word agrees with it, however many words there are and whatever their sizes.

// The root is the first node, and its label is empty.
pub type PrefixTree { nodes: List<Node> }

// A node stands for the labels on the way to it, including its own. Each child is listed with the
// first byte of its label, and no two have the same one.
type Node { label: List<u8>, is_word: Bool = false, children: List<(u8, Size)> = [] }

pub fn PrefixTree.new() -> PrefixTree { PrefixTree { nodes: [Node { label: [] }] } }

pub fn PrefixTree.add(edit self, word: [u8]) {
  var at: Size = 0, rest = word
  loop {
    shared = rest.common_prefix(@nodes[at].label).size
    if shared < @nodes[at].label.size { @split(at, shared) }
    rest = rest[shared..]
    first = rest.first() else break
    at = @nodes[at].child(first) else @add_child(at, Node { label: rest })
  }

  @nodes[at].is_word = true
}

// Cuts a node's label down to this size, and moves everything else that it has to a new child.
fn PrefixTree.split(edit self, at: Size, size: Size) {
  var lower = replace(edit @nodes[at], Node { label: @nodes[at].label[..size] })
  lower.label.remove_range(0, size)
  _ = @add_child(at, lower)
}

// Returns the child's position.
fn PrefixTree.add_child(edit self, parent: Size, take child: Node) -> Size {
  at = @nodes.size
  @nodes[parent].children.push((child.label[0], at))
  @nodes.push(child)
  at
}

// Returns the size of each word that the text starts with, from the shortest to the longest.
pub fn PrefixTree.prefix_sizes(self, text: [u8]) -> List<Size> {
  var sizes = List<Size>(), at: Size = 0, size: Size = 0
  while text[size..].starts_with(@nodes[at].label) {
    node = @nodes[at]
    size += node.label.size
    if node.is_word { sizes.push(size) }
    next = text.get(size) else break
    at = node.child(next) else break
  }

  sizes
}

fn Node.child(self, first: u8) -> Size? { @children.first_where(child => child.0 == first)?.1 }
