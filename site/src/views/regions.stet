// The likeness of each region of the wing on the light table, as a map and as a list.
import ../game
import ../rules/frame { Region }
import ../rules/geometry { Point }
import ../rules/likeness { Score, percent }
import ../rules/wing { Wing }
import ./paths

// From red for a poor likeness to green for a close one. It changes fastest near the top, where it
// matters.
fn hue(score: Score) -> Int { max(score - 400, 0).pow(2) * 145 / 360_000 }

table label_percent(region: Region) -> Int {
  :leading => 20
  :tip     => 55
  else     => 68
}

// A label goes midway between the region's borders, at a place along it where there's room.
fn label_place(wing: Wing, region: Region) -> Point {
  panel = wing.frame.panels.last_where(panel => panel.region == region)
    else panic("a region has no panel")
  station = panel.front.size * label_percent(region) / 100
  Point { x: panel.front[station].x, y: (panel.front[station].y + panel.back[station].y) / 2 }
}

pub view RegionMap(wing: Wing) {
  for verdict in game.verdicts key verdict.region {
    <path
      class="patch"
      d={paths.of_cells(wing.cells_in(verdict.region))}
      fill="hsl({hue(verdict.score())} 62% 58%)"
    />
  }
  <path class="borders" d={paths.main_veins(wing)}/>
  for verdict in game.verdicts key verdict.region {
    place = label_place(wing, verdict.region)
    <g class="tag" transform="translate({place.x} {place.y})">
      <rect x="-2750" y="-1150" width="5500" height="2300" rx="400"/>
      <text y="-200">{verdict.region.label}</text>
      <text y="780" class="figure">{percent(verdict.score())}</text>
    </g>
  }
}

pub view RegionList(wing: Wing) {
  <ul class="regions" aria-label="Likeness by region">
    for verdict in game.verdicts key verdict.region {
      <li>
        <h3>{verdict.region.label}</h3>
        <p>
          <b class="total">{percent(verdict.score())}</b>
          <span class="count">"{wing.count_in(verdict.region)} cells"</span>
        </p>
        <svg viewBox="0 0 1000 1" preserveAspectRatio="none" aria-hidden="true">
          <rect width={verdict.score()} height="1" fill="hsl({hue(verdict.score())} 55% 58%)"/>
        </svg>
        <p>"Shape" <span class="shape">{percent(verdict.shape)}</span></p>
        <p>"Spacing" <span class="spacing">{percent(verdict.spacing)}</span></p>
      </li>
    }
  </ul>
}
