// Small JSON values and paths for tests to draw. There are few names and words, so paths often fit
// and identifiers often repeat. This shares none of the package's code.

pub table Word | text: Str | quoted: Str | escaped: Str       | in_path: Str {
  zero         | "0"       | `"0"`       | `"\u0030"`         | "0"
  one          | "1"       | `"1"`       | `"\u0031"`         | "1"
  marks        | `/~"`     | `"/~\""`    | `"\/\u007E\u0022"` | `~1~0"`
  empty        | ""        | `""`        | `""`               | ""
}

pub type Digit = Int where 0 <= it <= 1

// A link is the string "/<word>/<word>".
pub type Leaf = string(Word) | link(Word, Word) | number(Digit) | null
pub type Tree = leaf(Leaf) | array(List<Tree>) | object(List<(Word, Tree)>)

pub type Kind = order | user
pub type Step = star | word(Word)
pub type Pointer = List<Step> where it.size <= 3

// Drawn paths seldom reach into a drawn tree, so tests also try each of one or two steps.
pub fn short_pointers() -> List<Pointer> {
  steps = Word.all.map(word => Step.word(word)) + [Step.star]
  var pointers = List<Pointer>()
  for first in steps {
    pointers.push([first])
    for second in steps { pointers.push([first, second]) }
  }

  pointers
}

pub fn spelled(pointer: Pointer) -> Text {
  pointer.map(step => if step is :word(word) { "/{word.in_path}" } else { "/*" }).join("")
}

pub fn fits(pointer: Pointer, trail: [Text]) -> Bool {
  if pointer.size != trail.size { return false }
  for at, step in pointer {
    if step is :word(word) and word.text != trail[at] { return false }
  }

  true
}

// Keeps the first three items or members, and drops a member whose name is a repeat.
pub fn Tree.pruned(self, depth: Int = 3) -> Tree {
  if depth == 0 and self is not :leaf(_) { return :leaf(:null) }

  match self {
    :leaf(_) => self
    :array(items) => :array(items.first_items(3).map(item => item.pruned(depth - 1)))
    :object(members) => {
      var kept = List<(Word, Tree)>()
      for (name, value) in members.first_items(3) {
        if not kept.any(each => each.0 == name) { kept.push((name, value.pruned(depth - 1))) }
      }

      :object(kept)
    }
  }
}

// A loose spelling has spaces, and escapes that aren't needed.
pub fn Leaf.json(self, is_loose: Bool) -> Text {
  match self {
    :string(word) => if is_loose { word.escaped } else { word.quoted }
    :link(first, second) => {
      parts = [first, second].map(word => Leaf.string(word).json(is_loose))
      slash = if is_loose { `\/` } else { "/" }
      "\"{parts.map(part => "{slash}{part[1..part.size - 1]}").join("")}\""
    }
    :number(digit) => "{digit}"
    :null => "null"
  }
}

// Writes the tree, and asks `spell` for each leaf, given the way to it.
pub fn Tree.write(
  self,
  trail: List<Text>,
  is_loose: Bool,
  spell: fn(Leaf, [Text]) -> Text,
) -> Text {
  gap = if is_loose { " \n" } else { "" }
  var parts = List<Text>()
  match self {
    :leaf(leaf) => "{gap}{spell(leaf, trail)}{gap}"
    :array(items) => {
      for at, item in items { parts.push(item.write(trail + ["{at}"], is_loose, spell)) }
      "[{gap}{parts.join(",")}]"
    }
    :object(members) => {
      for (name, value) in members {
        written = value.write(trail + [Text(name.text)], is_loose, spell)
        parts.push("{gap}{Leaf.string(name).json(is_loose)}{gap}:{written}")
      }

      "\{{gap}{parts.join(",")}}"
    }
  }
}

pub fn Tree.json(self, is_loose: Bool) -> Text {
  @write([], is_loose, (leaf, _) => leaf.json(is_loose))
}
