// What the shop calls its departments, goods and filters. None of this affects the rules.
import ./catalog { Move }
import ./goods { Filter, Good, Purpose, Tag }

pub const shop_name = "Quibble & Daughters"

// The departments, in the order of a catalog's shelves.
table Department | title: Str {
  kitchen        | "Kitchen"
  garden         | "Garden"
  study          | "Study"
  seaside        | "Seaside"
}

// The small, medium and large article for each use.
table articles(department: Department, purpose: Purpose) -> [Str; 3] {
  :kitchen | :work    => ["whisk", "ladle", "cauldron"]
  :kitchen | :play    => ["straw", "toy oven", "gong"]
  :kitchen | :storage => ["salt pot", "canister", "barrel"]
  :kitchen | :display => ["egg cup", "teapot", "tureen"]
  :garden  | :work    => ["dibber", "trowel", "barrow"]
  :garden  | :play    => ["pinwheel", "skittle", "swing"]
  :garden  | :storage => ["seed box", "planter", "trough"]
  :garden  | :display => ["snail", "gnome", "birdbath"]
  :study   | :work    => ["nib", "inkwell", "lectern"]
  :study   | :play    => ["yo-yo", "puzzle", "piano"]
  :study   | :storage => ["pen case", "file box", "bookcase"]
  :study   | :display => ["cameo", "globe", "orrery"]
  :seaside | :work    => ["hook", "sextant", "anchor"]
  :seaside | :play    => ["whistle", "spade", "canoe"]
  :seaside | :storage => ["flask", "bucket", "chest"]
  :seaside | :display => ["shell", "lantern", "mermaid"]
}

pub fn department_title(department: Size) -> Str { Department.all[department].title }

pub fn article_name(department: Size, good: Good) -> Str {
  articles(Department.all[department], good.purpose)[Int(good.scale)]
}

pub fn tag_name(tag: Tag) -> Str {
  match tag {
    :color(color) => color.name
    :material(material) => material.name
    :scale(scale) => scale.name
    :purpose(purpose) => purpose.name
  }
}

pub fn filter_name(filter: Filter) -> Text { "{filter.mode.name} {tag_name(filter.tag)}" }

pub fn move_name(move: Move) -> Text {
  "{filter_name(move.filter)} in {department_title(move.department)}"
}

expect filter_name(Filter { mode: :hide, tag: :material(:tin) }) == "hide tin"

expect article_name(1, Good { color: :red, material: :clay, scale: :medium, purpose: :display })
  == "gnome"
