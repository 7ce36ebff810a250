import icons { Icon }
import ../game
import ../rules/advice { traits_in_reach }
import ../rules/dragonfly { Dragonfly }
import ../rules/likeness { percent }
import ../rules/wing { grow }
import ./paths
import ./trait_notes { TraitDots }
import ./wing_art { WingArt }

live fossil_outline = paths.ring(game.fossil.mesh.outline)

// A shed wing on its card, over the fossil's outline.
pub view Card(one: Dragonfly) {
  live origin = one.origin
  live shed = grow(@origin)
  live is_on_table = game.specimen?.id == one.id

  // On a phone, the first wing on the table takes away the story above the cards. Not every browser
  // keeps its place when that happens.
  fn examine() {
    if game.specimen is none { Window.scroll_into_view("card-{one.id}") }
    game.examine(one.id)
  }

  <li id="card-{one.id}" class="slide" class.on-table={@is_on_table}>
    <button
      class="plain mount"
      aria-label="Examine {one.name()}"
      aria-pressed={@is_on_table}
      on.click={examine()}
    >
      <svg viewBox="-1500 -1000 55000 18500" aria-hidden="true">
        <path class="outline" d={@fossil_outline}/>
        <WingArt wing={@shed}/>
      </svg>
    </button>
    if game.tray == :drawer {
      <span class="ticket">
        if one.season() == 0 { "wild" } else { "season {one.season()}" }
      </span>
    } else if one.season() > 0 {
      if game.current.drawer.closest().id == one.id { <span class="ticket">"closest yet"</span> }
      if game.current.is_leaving(one) { <span class="ticket leaving">"leaving"</span> }
      <Pin one={one}/>
    }
    <div class="label">
      <TraitDots origin={@origin}/>
      <span class="name" class.old={one.won_last_slate()}>"{one.name()} {one.sex().sign}"</span>
      <span class="score">{percent(one.likeness)}</span>
      <button
        class="small parent"
        aria-label="{one.name()} as {one.sex().role}"
        aria-pressed={game.current.parent(one.sex())?.id == one.id}
        on.click={game.toggle_parent(one.id)}
      >
        {one.sex().role}
      </button>
      if traits_in_reach(game.current, one) is some(count) {
        <span class="in-reach">"{count} of 9 in reach"</span>
      }
    </div>
  </li>
}

view Pin(one: Dragonfly) {
  is_kept = game.current.is_kept(one.id)

  <button
    class="plain pin"
    aria-label="Keep {one.name()}"
    aria-pressed={is_kept}
    data-tip={if is_kept { "Let go" } else { "Keep in the pond" }}
    on.click={game.toggle_kept(one.id)}
  >
    <Icon name={icons.pin}/>
  </button>
}
