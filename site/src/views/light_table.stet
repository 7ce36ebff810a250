import extra/zoomable { Zoomable }
import ../game { Lens }
import ../rules/dragonfly { Dragonfly }
import ../rules/wing { Wing }
import ./flight { Flight }
import ./living_wing { LivingWing }
import ./picture
import ./regions { RegionLabels, RegionMap }
import ./slate { Slate }
import ./wing_art { WingArt }

pub view LightTable() {
  <section class="light-table" aria-label="Light table">
    <div class="glass lens-{game.lens.name}">
      <Zoomable label="Magnifier">
        <div class="picture">
          <svg viewBox={picture.view_box()} role="img" aria-label={description()}>
            if game.lens != :slate
                and game.specimen is some(one)
                and game.specimen_wing is some(living) {
              <Specimen one={one} living={living}/>
            } else {
              <Slate fossil={game.fossil} number={game.current.slate}/>
            }
          </svg>
          if game.lens == :regions { <RegionLabels/> }
        </div>
      </Zoomable>
    </div>
    <div class="rail">
      <p class="key fossil-key">
        if game.lens.has_blue_fossil { <i class="swatch"></i> }
        "Fossil, {game.fossil.cell_count()} cells"
      </p>
      if game.specimen is some(specimen) and game.specimen_wing is some(living) {
        <p class="key living-key">
          if game.lens.has_amber_wing { <i class="swatch"></i> }
          "{specimen.name()}, {living.cell_count()} cells"
        </p>
      }
      <div class="segmented" role="group" aria-label="View">
        for lens in Lens.all {
          <button
            class="small"
            aria-pressed={game.lens == lens}
            disabled={game.specimen is none and lens != :slate}
            on.click={game.look_through(lens)}
          >
            {lens.label}
          </button>
        }
      </div>
    </div>
  </section>
}

fn description() -> Text {
  name = game.specimen?.name() else ""
  match game.lens {
    :overlay => "{name}'s wing, laid over the fossil"
    :regions => "{name}'s wing, with each region coloured by its likeness"
    :wing => "{name}'s wing"
    :alive => "{name}, flying over the pond"
    :slate => "The fossil wing in its slate"
  }
}

view Specimen(one: Dragonfly, living: Wing) {
  if game.lens != :alive { <Ruler/> }
  if game.lens.has_blue_fossil { <g class="tracing"><WingArt wing={game.fossil}/></g> }
  match game.lens {
    :alive => <Flight one={one} wing={living}/>
    :regions => <RegionMap wing={living}/>
    else => <LivingWing key={one.id} wing={living}/>
  }
}

view Ruler() {
  <g class="ruler">
    for mm in 0..=52 {
      <path d="M{1000 * mm},-3000v{if mm % 5 == 0 { 800 } else { 450 }}"/>
      if mm % 10 == 0 {
        <text x={1000 * mm} y="-1400">
          if mm == 50 { "50 mm" } else { "{mm}" }
        </text>
      }
    }
  </g>
}
