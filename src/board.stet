// Draws a catalog as a move would leave it.
import extra/term_ui as ui
import extra/tui { Frame, Run, Style }
import ./catalog { Catalog, Move, narrowed }
import ./goods { Color, Good, Mode, Preview, Tag, legal_filters }
import ./shop { article_name, department_title, filter_name, tag_name }
import ./styles { muted, selected }
import ./tag_grid { Facet }

const tag_cell_width = 16
const goods_column_width = 39

table ink(color: Color) -> tui.Color {
  :red   => :red
  :blue  => :numbered(33)  // A terminal's own blue is often too dark to read.
  :green => :green
  :gold  => :yellow
}

// All that a player sees of the shop while they choose a move.
pub fn turn_board(catalog: Catalog, move: Move) {
  department_tabs(catalog, move.department)
  filter_panel(catalog, move)
  preview_panel(catalog, move)
}

// Lists the departments with their stock. One that has no legal filter left is marked as done.
pub fn department_tabs(catalog: Catalog, current: Size) {
  ui.row(
    gap: 1,
    padding: (1, 0),
    () => for department, shelf in catalog {
      is_done = legal_filters(shelf).is_empty()
      stock = if is_done { "done" } else { shelf.size.with_noun("good", "goods") }
      style = if department == current { selected } else if is_done { muted } else { Style {} }
      ui.label(" {department_title(department)}: {stock} ", style: style)
    },
  )
}

// Shows every tag, with how many goods have it now and how many would after the move.
fn filter_panel(catalog: Catalog, move: Move) {
  shelf = catalog[move.department]
  kept = move.filter.preview(shelf).kept
  ui.panel(
    "Filters: {move.filter.mode.name} …",
    padding: (1, 0),
    () => for facet in Facet.all {
      ui.row(() => {
        ui.label(facet.title, style: muted, width: :fixed(10))
        for tag in facet.tags() {
          mode: Mode? = if tag == move.filter.tag { move.filter.mode } else { none }
          tag_cell(tag, shelf, kept, mode)
        }
      })
    },
  )
}

fn tag_cell(tag: Tag, shelf: [Good], kept: [Good], chosen_mode: Mode?) {
  now = shelf.count(good => good.has(tag))
  after = kept.count(good => good.has(tag))
  counts = if now == after { "{now}" } else { "{now}→{after}" }
  color: tui.Color = if tag is :color(shade) { ink(shade) } else { :usual }
  style = Style { color, dim: now == 0 }
  text = "{tag_name(tag).pad_end(7)} {counts}"
  if chosen_mode is some(mode) {
    mark = if mode is :only { "+" } else { "-" }
    ui.label(
      "{mark}{text}".pad_end(tag_cell_width - 1),
      style: Style { ..selected, color },
      width: :fixed(tag_cell_width),
    )
  } else {
    ui.label(" {text}", style: style, width: :fixed(tag_cell_width))
  }
}

// Lists the goods that the move would keep, and then those that it would remove.
pub fn preview_panel(catalog: Catalog, move: Move) {
  claim before draw_preview(_, department, drawn) {
    department == move.department
      and drawn.kept == narrowed(catalog, move)[department]
      and drawn.removed == catalog[department].filter(good => not move.filter.keeps(good))
  }

  shelf = catalog[move.department]
  preview = move.filter.preview(shelf)
  outcome = match move.filter.refusal(shelf) {
    none => "keeps {preview.kept.size}, removes {preview.removed.size}"
    some(:removes_nothing) => "removes nothing, so it can't be played"
    some(:keeps_nothing) => "keeps nothing, so it can't be played"
  }

  title = "{department_title(move.department)}, {filter_name(move.filter)}: {outcome}"
  ui.panel(title, height: :fill, () => ui.canvas((edit frame) => {
    draw_preview(edit frame, move.department, preview)
  }))
}

fn draw_preview(edit frame: Frame, department: Size, preview: Preview) {
  if frame.rows == 0 { return }
  for place, good in preview.kept + preview.removed {
    runs = good_runs(department, good, place < preview.kept.size)
    frame.put_row(1 + place / frame.rows * goods_column_width, place % frame.rows, runs)
  }
}

fn good_runs(department: Size, good: Good, is_kept: Bool) -> List<Run> {
  plain = Style { dim: not is_kept }
  color: tui.Color = if is_kept { ink(good.color) } else { :usual }
  [
    Run { text: if is_kept { "● " } else { "× " }, style: Style { ..plain, color } },
    Run {
      text: article_name(department, good).pad_end(9),
      style: Style { ..plain, bold: is_kept },
    },
    Run { text: good.color.name.pad_end(6), style: Style { ..plain, color } },
    Run { text: good.material.name.pad_end(6), style: plain },
    Run { text: good.scale.name.pad_end(7), style: plain },
    Run { text: good.purpose.name, style: plain },
  ]
}
