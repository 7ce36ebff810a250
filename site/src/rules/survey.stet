// Measures a region of a wing as a keeper would on the light table, knowing nothing of its genes.
import ./frame { Panel, Region }
import ./geometry { depth_at }
import ./wing { Wing }

// A wing is measured along lines that run across it, this many micrometres apart.
const slice_gap = 400
pub const slice_count = 130

// Where a region lies on one of those lines. It's empty if the line misses the region.
pub data Span { from: Int, to: Int } where from <= to

// The cells' mean length and width are in micrometres.
pub data Survey { spans: List<Span>, cell_length: Size, cell_width: Size }
  where spans.size == slice_count

pub fn Survey.new(wing: Wing, region: Region) -> Survey {
  panels = wing.frame.panels.filter(panel => panel.region == region)
  cells = wing.cells_in(region)
  Survey {
    spans: List.filled_by(slice_count, slice => span_at(panels, slice * slice_gap + slice_gap / 2)),
    cell_length: cells.sum(cell => extent(cell.sides.map(side => Int(side.from.x)))) / cells.size,
    cell_width: cells.sum(cell => extent(cell.sides.map(side => Int(side.from.y)))) / cells.size,
  }
}

fn span_at(panels: [Panel], x: Int) -> Span {
  span_of(
    panels.filter_map(panel => depth_at(panel.front, x))
      + panels.filter_map(panel => depth_at(panel.back, x))
  )
}

fn span_of(places: [Int]) -> Span { Span { from: places.min() else 0, to: places.max() else 0 } }

fn extent(places: [Int]) -> Int { span_of(places).width() }

pub fn Span.width(self) -> Int { @to - @from }
