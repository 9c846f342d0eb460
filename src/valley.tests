test "the sets of bridges come by size, and then by their last bridges" {
  expect bridge_sets().map(set => set.map(bridge => "{bridge.title[..1]}").join("")).join(" ")
    == "S W M T SW SM WM ST WT MT SWM SWT SMT WMT SWMT"
}
