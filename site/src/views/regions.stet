// The likeness of each region of the wing on the light table, as a map and as a list.
import ../game
import ../rules/frame { Frame, Region }
import ../rules/geometry { Point, depth_at }
import ../rules/likeness { Score, percent }
import ../rules/wing { Wing }
import ./paths
import ./picture

// From red for a poor likeness to green for a close one. It changes fastest near the top, where it
// matters.
fn hue(score: Score) -> Int { max(score - 400, 0).pow(2) * 145 / 360_000 }

// The labels stand above and below the wing, in the same places for all, so that none can cover
// another. The bottom right is left for the magnifier's buttons.
table label_place(region: Region) -> Point {
  :leading => Point { x: 5200, y: -1500 }
  :outer   => Point { x: 25_000, y: -1500 }
  :tip     => Point { x: 44_000, y: -1500 }
  :heel    => Point { x: 4000, y: 17_300 }
  :inner   => Point { x: 15_000, y: 17_300 }
  :middle  => Point { x: 26_000, y: 17_300 }
}

table dot_percent(region: Region) -> Int {
  :leading => 11
  :tip     => 55
  :outer   => 48
  else     => 68
}

// A label points at a dot midway between the region's borders, where there's room for one.
fn dot_place(frame: Frame, region: Region) -> Point {
  panels = frame.panels.filter(panel => panel.region == region)
  back = panels[panels.size - 1].back
  behind = back[back.size * dot_percent(region) / 100]
  ahead = depth_at(panels[0].front, behind.x) else panic("a region's front border is too short")
  Point { x: behind.x, y: (ahead + behind.y) / 2 }
}

pub view RegionMap(wing: Wing) {
  borders = paths.region_borders(wing)

  for verdict in game.verdicts key verdict.region {
    <path
      class="patch"
      d={paths.of_cells(wing.cells_in(verdict.region))}
      fill="hsl({hue(verdict.score())} 62% 58%)"
    />
  }
  <path class="verge" d={borders}/>
  <path class="borders" d={borders}/>
  for region in Region.all {
    dot = dot_place(wing.frame, region)
    <path class="pointer" d={paths.line([label_place(region), dot])}/>
    <circle class="dot" cx={dot.x} cy={dot.y} r="330"/>
  }
}

// These lie over the map's <svg> and aren't in it, so that their type doesn't shrink with it.
pub view RegionLabels() {
  for verdict in game.verdicts key verdict.region {
    place = label_place(verdict.region)
    (word, rest) = verdict.region.label.cut(' ')
    <div
      class="tag"
      class.above={place.y < 0}
      style.left="{picture.percent_across(place)}%"
      style.top="{picture.percent_down(place)}%"
    >
      <span>
        {word}
        if rest is some(more) { <span class="rest">" {more}"</span> }
      </span>
      <span class="figure">{percent(verdict.score())}</span>
    </div>
  }
}

pub view RegionList(wing: Wing) {
  <ul class="regions" aria-label="Likeness by region">
    for verdict in game.verdicts key verdict.region {
      <li>
        <h3>{verdict.region.label}</h3>
        <p>
          <b class="total">{percent(verdict.score())}</b>
          <span class="count">"{wing.count_in(verdict.region)} cells"</span>
        </p>
        <svg viewBox="0 0 1000 1" preserveAspectRatio="none" aria-hidden="true">
          <rect width={verdict.score()} height="1" fill="hsl({hue(verdict.score())} 55% 58%)"/>
        </svg>
        <p>"Shape" <span class="shape">{percent(verdict.shape)}</span></p>
        <p>"Spacing" <span class="spacing">{percent(verdict.spacing)}</span></p>
      </li>
    }
  </ul>
}
