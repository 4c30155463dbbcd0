const red_cup = Good { color: :red, material: :tin, scale: :small, purpose: :work }
const red_vase = Good { color: :red, material: :glass, scale: :large, purpose: :display }
const blue_jar = Good { color: :blue, material: :glass, scale: :small, purpose: :storage }
const sample = [red_cup, red_vase, blue_jar]

test "only keeps the goods with a tag, and hide keeps the others" {
  expect Filter { mode: :only, tag: :color(:red) }.preview(sample)
    == Preview { kept: [red_cup, red_vase], removed: [blue_jar] }
  expect Filter { mode: :hide, tag: :material(:glass) }.preview(sample)
    == Preview { kept: [red_cup], removed: [red_vase, blue_jar] }
  expect Filter { mode: :only, tag: :scale(:small) }.preview(sample).kept == [red_cup, blue_jar]
  expect Filter { mode: :hide, tag: :purpose(:work) }.preview(sample).kept == [red_vase, blue_jar]
}

test "a filter has to remove something and keep something" {
  expect Filter { mode: :only, tag: :color(:red) }.refusal(sample) is none
  expect Filter { mode: :only, tag: :color(:gold) }.refusal(sample) == :keeps_nothing
  expect Filter { mode: :hide, tag: :color(:gold) }.refusal(sample) == :removes_nothing
}

test "a shelf has a legal filter exactly when two of its goods differ" (shelf: List<Good>) {
  expect legal_filters(shelf).is_empty() == shelf.all(good => good == shelf[0])
}

test "each legal filter is listed once" {
  expect legal_filters([red_cup, Good { ..red_cup, color: :gold }]) == [
    Filter { mode: :only, tag: :color(:red) },
    Filter { mode: :only, tag: :color(:gold) },
    Filter { mode: :hide, tag: :color(:red) },
    Filter { mode: :hide, tag: :color(:gold) },
  ]
}
