import ../game
import ../rules/dragonfly { Dragonfly }
import ../rules/likeness { percent }
import ../rules/wing { grow }
import ./paths
import ./trait_notes { TraitDots }
import ./wing_art { WingArt }

live fossil_outline = paths.ring(game.fossil.mesh.outline)

// A shed wing on its card, over the fossil's outline.
pub view Card(one: Dragonfly) {
  live origin = one.origin
  live shed = grow(@origin)
  live is_on_table = game.specimen?.id == one.id

  <li class="slide" class.on-table={@is_on_table}>
    <button
      class="plain mount"
      aria-label="Examine {one.name()}"
      aria-pressed={@is_on_table}
      on.click={game.examine(one.id)}
    >
      <svg viewBox="-1500 -1000 55000 18500" aria-hidden="true">
        <path class="outline" d={@fossil_outline}/>
        <WingArt wing={@shed}/>
      </svg>
    </button>
    <div class="label">
      <TraitDots origin={@origin}/>
      <div class="words">
        <span class="name">"{one.name()} {one.sex().sign}"</span>
        <span class="score">{percent(one.likeness)}</span>
      </div>
      <button
        class="small parent"
        aria-label="{one.name()} as {one.sex().role}"
        aria-pressed={game.current.parent(one.sex())?.id == one.id}
        on.click={game.toggle_parent(one.id)}
      >
        {one.sex().role}
      </button>
    </div>
  </li>
}
