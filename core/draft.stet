// Keeps a recorded text apart from the identifiers that go into it, so that more can be added
// without searching those that are there already.

pub type Draft { pub readonly recorded: Text, swaps: List<Swap> = [] }

data Swap { start: Size, end: Size, fresh: Text, is_unchanged: Bool }

pub fn Draft.new(recorded: Str) -> Draft { Draft { recorded } }

pub fn Draft.swap(edit self, start: Size, end: Size, take fresh: Text) {
  require @recorded.slice(start, end) is not none

  is_unchanged = fresh == @recorded[start..end]
  @swaps.push(Swap { start, end, fresh, is_unchanged })
}

// Where swaps overlap, the one that starts first wins, then the longest, and then the first that
// was added and changes anything. The others are dropped.
pub fn Draft.render(edit self) -> Text {
  @swaps.sort_by(each => (each.start, -each.end, each.is_unchanged))

  var output = "", copied: Size = 0
  @swaps.retain(each => {
    if each.start < copied { return false }

    output.add(@recorded[copied..each.start])
    output.add(each.fresh)
    copied = each.end
    true
  })

  output.add(@recorded[copied..])
  output
}
