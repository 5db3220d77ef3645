// Draws the band as text, with a column for each figure and a bar for each piston.
import unicode
import ./frames
import ./rig { Rig }
import ./stage { LimbId, Stage }

const piston_cells = 6
const gauge_cells = 20

// A limb that's named bear.arm is the arm of the figure bear.
data Figure { name: Text, limbs: List<(Text, LimbId)> }

// The figures stand side by side, in as many rows as the terminal's width calls for.
pub type Display { rows: List<List<Figure>> }

pub fn Display.new(stage: Stage, columns: Int) -> Display {
  var figures = Map<Text, Figure>(), widest = 0
  for id, limb in stage.limbs {
    (figure, label) = match limb.name.cut('.') {
      (before, some(after)) => (before, after)
      (whole, none) => ("band", whole)
    }

    figures.get_or_insert(figure, Figure { name: figure, limbs: [] }).limbs.push((label, id))
    widest = max(
      widest,
      max(unicode.display_width(figure), piston_cells + 1 + unicode.display_width(label)),
    )
  }

  per_row = max(columns / (widest + 2), 1)
  Display { rows: figures.values().chunks(per_row).map(row => copy row) }
}

// Always returns the same number of lines.
pub fn Display.draw(self, machinery: Rig, frame: Size, is_stopping: Bool) -> Text {
  gauge = bar(machinery.tank, rig.capacity(machinery.stage), gauge_cells)
  status = if is_stopping { "  stopping" } else { "" }
  var cells = List<List<Text>>()
  for figures in @rows {
    cells.push([])
    cells.push(figures.map(figure => figure.name.upper_ascii()))
    for at in 0..(figures.map(figure => figure.limbs.size).max() else 0) {
      cells.push(figures.map(figure => {
        (label, limb) = figure.limbs.get(at) else return ""
        "{piston(machinery, limb)} {label}"
      }))
    }
  }

  "{frames.clock(frame)}  air {gauge}{status}\n{unicode.format_table(cells, [])}"
}

// The bar is empty at rest, and full in the out pose.
fn piston(machinery: Rig, limb: LimbId) -> Text {
  cylinder = machinery.cylinders[limb]
  stroke = machinery.stage.limbs[limb].travel(cylinder.valve) * rig.full_speed
  bar(
    if cylinder.valve { stroke - cylinder.steps_left } else { cylinder.steps_left },
    stroke,
    piston_cells,
  )
}

fn bar(amount: Int, whole: Int, cells: Int) -> Text {
  filled = (cells * amount + whole / 2) / whole
  "█".repeat(filled) + "·".repeat(cells - filled)
}
