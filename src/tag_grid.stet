// The grid that a player picks a tag from, with a row for each facet of a good.
import ./goods { Tag, all_tags }

pub table Facet | title: Str {
  color         | "Color"
  material      | "Material"
  scale         | "Size"
  purpose       | "Use"
}

table facet_of(tag: Tag) -> Facet {
  :color(_)    => :color
  :material(_) => :material
  :scale(_)    => :scale
  :purpose(_)  => :purpose
}

pub fn Facet.tags(self) -> List<Tag> { all_tags.filter(tag => facet_of(tag) == self) }

pub table Direction | rows: Int | columns: Int {
  up                | -1        | 0
  down              | 1         | 0
  left              | 0         | -1
  right             | 0         | 1
}

// The next tag in a direction. The grid wraps around at its edges.
pub fn neighbor(tag: Tag, direction: Direction) -> Tag {
  facet = facet_of(tag)
  column = facet.tags().find(tag) else panic("every tag is in its facet's row")
  row = Facet.all[(Int(facet) + direction.rows).floor_mod(Facet.all.size)].tags()
  row[(min(column, row.size - 1) + direction.columns).floor_mod(row.size)]
}

expect neighbor(:color(:red), :right) == :color(:blue)
expect neighbor(:color(:red), :left) == :color(:gold)
expect neighbor(:color(:blue), :up) == :purpose(:play)
expect neighbor(:material(:clay), :down) == :scale(:large)
