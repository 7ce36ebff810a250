// The living dragonfly over its pond, to go inside an <svg> in the light table's coordinates.
import ../rules/dragonfly { Dragonfly }
import ../rules/wing { Wing }
import ./wing_art { WingArt }

data Pad { x: Int, y: Int, radius: Int, angle: Int }

const pads = [
  Pad { x: 1500, y: 16_500, radius: 5600, angle: -30 },
  Pad { x: 9800, y: 21_000, radius: 3600, angle: 200 },
  Pad { x: -2200, y: 6500, radius: 2700, angle: 20 },
  Pad { x: 53_000, y: -400, radius: 4900, angle: 140 },
  Pad { x: 52_500, y: 9200, radius: 2600, angle: 250 },
  Pad { x: 45_500, y: 22_500, radius: 4200, angle: 230 },
]

pub view Flight(one: Dragonfly, wing: Wing) {
  <Water/>
  <g class="hover">
    <g class="flier" transform="translate(26000 4300) rotate(-6) scale(0.31)">
      <WingPair wing={wing}/>
      <g transform="scale(-1 1)"><WingPair wing={wing}/></g>
      <g transform="scale(1000)"><Body hue={body_hue(one)}/></g>
    </g>
  </g>
}

// Females run from copper to gold, and males from turquoise to blue.
fn body_hue(one: Dragonfly) -> Int {
  one.origin.seed % 40 + (if one.sex() == :female { 12 } else { 172 })
}

view Water() {
  for ring in 0..4 {
    <circle
      class="ripple"
      cx="38000"
      cy="14500"
      r={2200 + 2300 * ring}
      opacity={0.3 - 0.07 * F64(ring)}
    />
  }
  for i, pad in pads key i {
    <g transform="translate({pad.x} {pad.y}) rotate({pad.angle}) scale({pad.radius})">
      <path class="pad" d="M.05,0 .98,.2A1,1 0 1 1 .99,-.12Z"/>
      for rib in 1..9 {
        <path class="rib" d="M.06,0Q.5,.06 .88,0" transform="rotate({40 * rib})"/>
      }
    </g>
  }
  <g transform="translate(4600 13800)">
    for petal in 0..16 {
      <path
        class="petal"
        d="M0,0Q1300,-1000 2700,0Q1300,1000 0,0"
        transform="rotate({45 * petal + 22 * (petal / 8)}) scale({if petal < 8 { 1.0 } else { 0.7 }})"
      />
    }
    <circle r="480" fill="#e8bb4a"/>
  </g>
}

// The forewing is drawn as a slimmer copy of the hindwing.
view WingPair(wing: Wing) {
  <g transform="translate(1500 -200) rotate(3)"><g class="beat"><WingArt wing={wing}/></g></g>
  <g transform="translate(1300 -5400) rotate(-11) scale(1.02 0.74)">
    <g class="beat offbeat"><WingArt wing={wing}/></g>
  </g>
}

// This is in millimetres, with the head at the top.
view Body(hue: Int) {
  <path class="leg" d="M-2,-6 -5,-9 -4.6,-13M2,-6 5,-9 4.6,-13M-.4,44 -1,47M.4,44 1,47"/>
  for segment in 0..10 {
    width = 2.9 - 0.13 * F64(segment)
    <g transform="translate(0 {4 + 4 * segment})">
      <rect
        class="shell"
        x={-width / 2.0}
        width={width}
        height="4.3"
        rx="0.9"
        fill="hsl({hue} 72% 50%)"
      />
      <path class="marking" d="M0,.8 .6,3.7H-.6Z"/>
    </g>
  }
  <ellipse class="shell" cy="-0.8" rx="2.9" ry="6.8" fill="hsl({hue} 58% 34%)"/>
  <path
    class="stripe"
    d="M-1.1,-5.4Q-1.8,-1 -.9,3.4M1.1,-5.4Q1.8,-1 .9,3.4"
    stroke="hsl({hue} 85% 70%)"
  />
  <ellipse class="shell" cy="-11" rx="1.7" ry="1.2" fill="hsl({hue} 50% 72%)"/>
  for side in [-1, 1] {
    <circle class="shell" cx={1.7 * F64(side)} cy="-9" r="2.1" fill="hsl({hue + 20} 62% 44%)"/>
    <circle cx={1.7 * F64(side) - 0.6} cy="-9.7" r="0.5" fill="#ffffffb0"/>
  }
}
