// The page's state. The pond is saved in the browser, and is the same in every tab.
import browser
import storage
import widgets/dialog
import widgets/toasts
import ./rules/dragonfly { Dragonfly }
import ./rules/forecast { chosen_pairing }
import ./rules/likeness { Verdict, judge }
import ./rules/pond { Pond, closest, most_kept }
import ./rules/save
import ./rules/traits { Setting }
import ./rules/trays { Tray, tray_with }
import ./rules/wing { grow }

const first_slate = 1

fn starting_pond() -> Pond { Pond(first_slate) }

// The slot has no default pond, since growing one would slow every visit.
live saved =
  storage.slot<Pond?>("pond", none, from_text: save.read, to_text: save.write, shows_notice: false)

pub live current = @saved.value else starting_pond()

// If storage is full, the old text is still there after the player has started again.
pub live is_save_refused = @saved.is_unreadable and @saved.value is none

var saves_tried = 0

fn change<R: Owned>(make_change: pure fn(edit Pond) -> R) -> R {
  unsaved = copy @current
  @saves_tried += 1
  @saved.change((edit slot) => {
    var newest = slot else unsaved
    answer = make_change(edit newest)
    slot = newest
    answer
  })
}

// The slot's own notice wouldn't come back once it was dismissed. A toast that has a button goes
// when its task stops, so there's never a second.
task warn_unsaved {
  run while @saved.has_failed
  restart on @saves_tried

  text = "Your changes couldn't be saved on this device."
  _ = await toasts.show_with_button(text, "Dismiss", kind: :error, duration: 0s)
}

// Saves the starting pond in place of a refused game. If another tab has started again already, its
// game is kept.
pub fn start_again() {
  change((edit _) => {})
}

// Growing is slow, so the wing follows just its origin, and not every change to the pond.
live fossil_origin = @current.fossil
pub live fossil = grow(@fossil_origin)

pub live pairing = chosen_pairing(@current)

// The specimen is the dragonfly whose wing is on the light table.
var specimen_id: Int? = none
pub live specimen = if @specimen_id is some(id) { @current.find(id) } else { none }
pub live specimen_wing = @specimen.map(one => grow(one.origin))

pub live verdicts: List<Verdict> = if @specimen_wing is some(living) {
  judge(living, @fossil)
} else {
  []
}

pub table Lens | label: Str | has_blue_fossil: Bool | has_amber_wing: Bool {
  overlay      | "Overlay"  | true                  | true
  regions      | "Regions"  | true                  | false
  wing         | "Wing"     | false                 | true
  alive        | "Alive"    | false                 | false
  slate        | "Slate"    | false                 | false
}

var chosen_lens = Lens.overlay
pub live lens = if @specimen is none { Lens.slate } else { @chosen_lens }

pub fn look_through(chosen: Lens) { @chosen_lens = chosen }

pub fn examine(id: Int) {
  @specimen_id = id
  if @chosen_lens == :slate { @chosen_lens = :overlay }
}

// A visit or a slate opens on the latest brood, or on the Pond until there is one.
const opening_tray = Tray.brood

var chosen_tray = opening_tray

pub live tray = if @chosen_tray == :brood and @current.brood.is_empty() {
  Tray.pond
} else {
  @chosen_tray
}

pub fn open_tray(chosen: Tray) { @chosen_tray = chosen }

// Examines a dragonfly, and brings its card into view.
pub fn show_card(id: Int) {
  open_tray(tray_with(@current, id, @tray) else return)
  examine(id)
  Window.scroll_into_view("card-{id}")
}

pub fn toggle_parent(id: Int) { change((edit it) => it.toggle_parent(id)) }

pub fn toggle_kept(id: Int) {
  if not change((edit it) => it.toggle_kept(id)) {
    toasts.show("The pond has room to keep {most_kept}. Let one go first.", kind: :warning)
  }
}

pub fn adjust_water(setting: Setting) {
  change((edit it) => it.set_water(it.water.adjusted(setting)))
}

// A setting that's shown, but isn't yet part of the game.
var trial: Setting? = none

pub live shown_water = if @trial is some(setting) {
  @current.water.adjusted(setting)
} else {
  @current.water
}

pub fn try_water(setting: Setting?) { @trial = setting }

// This is as long as a brood takes to fade in.
const emerging_time = 900ms

// Waits until what has just been drawn has begun to fade in, and gives that frame's time.
fn fade_start() -> F64 {
  _ = await Window.next_frame()

  // This only fails if the fade is canceled, and then there's nothing to wait for.
  for fade in document.get_animations() {
    _ = await fade.ready() catch _ { continue }
  }

  await Window.next_frame()
}

// When the latest brood has finished appearing, by the frames' clock. It's none until it's drawn.
var emerged_at: F64? = 0.0

// An earlier press would send that brood off unseen. A slow device can hear of a press long after
// it was made, so this goes by the press's own time.
pub action breed(pressed_at: F64) {
  overlap if running

  earliest = @emerged_at else return
  if pressed_at < earliest { return }
  seed = Random.below(1_000_000_000)
  was_revived = @current.is_revived()
  change((edit it) => it.breed(seed))
  if @current.brood.is_empty() { return }
  open_tray(:brood)
  examine(closest(@current.brood).id)
  @emerged_at = none
  start = await fade_start()
  @emerged_at = start + F64(emerging_time.ms())
  await sleep(emerging_time)
  if @current.is_revived() and not was_revived { @celebrated = @current.drawer.closest() }
}

// The dragonfly that has just brought the wing back.
pub var celebrated: Dragonfly? = none

pub fn end_celebration() { @celebrated = none }

// The slate that the player is being asked about leaving.
var slate_in_question: Int? = none

pub fn ask_for_next_slate() { @slate_in_question = @current.slate }

live companion = @current.companion()

// Another tab can breed a new winner while the question is open, and then it names that one.
task ask_to_leave {
  run while @slate_in_question is not none
  restart on @companion

  leaving = @slate_in_question else return
  var detail = "It has a new fossil and a new pond. This pond, its drawer and its logbook will go."
  if @companion is some(winner) { detail.add(" {winner.name()} will come with you.") }
  if await dialog.confirm(
    "Split the next slate?",
    detail: detail,
    accept: "Split it",
    decline: "Stay",
  ) {
    leave_slate(leaving)
  }

  @slate_in_question = none
}

// Another tab may have left this slate without this one hearing, and then its new pond is kept.
fn leave_slate(leaving: Int) {
  change((edit it) => {
    if it.slate == leaving { it = it.next() }
  })
}

// Ids and trays start over with each slate, whichever tab splits it, and a question about the last
// one closes.
task clear_the_table {
  restart on @current.slate

  @slate_in_question = none
  @specimen_id = none
  @celebrated = none
  @chosen_tray = opening_tray
}
