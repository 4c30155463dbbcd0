// The shop's goods, and the filters that narrow a shelf of them.

pub type Color = red | blue | green | gold
pub type Material = wood | tin | glass | clay
pub type Scale = small | medium | large
pub type Purpose = work | play | storage | display

pub data Good { color: Color, material: Material, scale: Scale, purpose: Purpose }

// One thing that a filter can ask about a good.
pub type Tag = color(Color) | material(Material) | scale(Scale) | purpose(Purpose)

pub type Mode = only | hide
pub data Filter { mode: Mode, tag: Tag }

pub const all_tags: List<Tag> = [
  :color(:red),
  :color(:blue),
  :color(:green),
  :color(:gold),
  :material(:wood),
  :material(:tin),
  :material(:glass),
  :material(:clay),
  :scale(:small),
  :scale(:medium),
  :scale(:large),
  :purpose(:work),
  :purpose(:play),
  :purpose(:storage),
  :purpose(:display),
]

pub fn Good.has(self, tag: Tag) -> Bool {
  match tag {
    :color(color) => @color == color
    :material(material) => @material == material
    :scale(scale) => @scale == scale
    :purpose(purpose) => @purpose == purpose
  }
}

spec fn tags_of(good: Good) -> [Tag] {
  [:color(good.color), :material(good.material), :scale(good.scale), :purpose(good.purpose)]
}

pub fn Filter.keeps(self, good: Good) -> Bool {
  // "Only red" keeps just the red goods, and "hide red" just the others.
  claim result == (tags_of(good).has(@tag) == (@mode is :only))

  match @mode {
    :only => good.has(@tag)
    :hide => not good.has(@tag)
  }
}

// The goods that a filter leaves on a shelf, for claims.
pub spec fn left_by(filter: Filter, shelf: [Good]) -> [Good] {
  shelf.filter(good => filter.keeps(good))
}

// The game's one rule: a legal filter removes at least one good and keeps at least one.
pub spec fn narrows(filter: Filter, shelf: [Good]) -> Bool {
  0 < left_by(filter, shelf).size < shelf.size
}

// What a filter would do to a shelf.
pub data Preview { kept: List<Good>, removed: List<Good> }

pub type Refusal = removes_nothing | keeps_nothing

pub fn Filter.preview(self, shelf: [Good]) -> Preview {
  claim result.kept == left_by(self, shelf)
  claim result.removed == shelf.filter(good => not @keeps(good))

  // No good goes missing from a preview, or is shown twice.
  claim result.kept.size + result.removed.size == shelf.size

  Preview {
    kept: shelf.filter(good => @keeps(good)),
    removed: shelf.filter(good => not @keeps(good)),
  }
}

// Says why this filter can't be played on a shelf, or returns none if it can.
pub fn Filter.refusal(self, shelf: [Good]) -> Refusal? {
  claim (result is none) == narrows(self, shelf)
  claim (result == :keeps_nothing) == left_by(self, shelf).is_empty()

  kept = shelf.count(good => @keeps(good))
  if kept == 0 { :keeps_nothing } else if kept == shelf.size { :removes_nothing } else { none }
}

pub fn legal_filters(shelf: [Good]) -> List<Filter> {
  claim every filter: Filter { result.has(filter) == narrows(filter, shelf) }
  claim result.all_distinct(filter => filter)

  all_filters().filter(filter => filter.refusal(shelf) is none)
}

fn all_filters() -> List<Filter> {
  claim every filter: Filter { result.has(filter) }
  claim result.all_distinct(filter => filter)

  all_tags.map(tag => Filter { mode: :only, tag })
    + all_tags.map(tag => Filter { mode: :hide, tag })
}
