import json
import test_tabs { BoundingBox, BrowserTab, css, open_blank_tab, open_tab, wait }
import ./rules/geometry { Point }
import ./rules/pond { Pond }

// Opens the page on a game that was saved earlier.
pub fn open_pond(saved: Pond) -> BrowserTab {
  tab = open_blank_tab()
  tab.store(:local, "pond", json.encode(saved))
  tab.visit("/")
  tab
}

// This was saved before ponds were held to most of their claims. Fern is the mother and Rowan the
// father. Fern, Violet and Ivy are pinned. Fern is in the drawer, and Ivy is of the latest brood.
pub const first_release: [u8] = embed "golden/first_release.json"

pub fn open_first_release() -> BrowserTab {
  tab = open_blank_tab()
  tab.store(:local, "pond", first_release.utf8_lossy())
  tab.visit("/")
  tab
}

// The same game on a touch screen of 390 by 800, with Fern on the light table.
pub fn open_on_phone() -> BrowserTab {
  tab = open_blank_tab()
  tab.add_touch_screen()
  tab.resize(390, 800)
  tab.store(:local, "pond", first_release.utf8_lossy())
  tab.visit("/")
  tab.tap(css(".pair .link", text: "Fern"))
  tab
}

pub fn saved_pond(tab: BrowserTab) -> Pond {
  text = tab.stored(:local, "pond") else panic("nothing is saved")
  json.try_decode<Pond>(text) else panic("the save can't be read")
}

pub fn path_of(tab: BrowserTab, selector: Str) -> Text {
  tab.attribute(css(selector), "d") else panic("there's no such path")
}

pub fn read_corners(line: Str) -> List<Point> {
  line.replace("M", "").replace("Z", "").split(' ').list().filter_map(pair => {
    (x, y) = pair.cut(',')
    Point { x: try x.to_int(), y: try y?.to_int() }
  })
}

pub fn closed_loops(path: Str) -> Int { path.bytes.count(letter => letter == 'Z') }

pub fn open_paired() -> BrowserTab {
  tab = open_tab("/")
  tab.click("Iris as mother")
  tab.click("Alder as father")
  tab
}

pub fn raise(tab: BrowserTab) {
  tab.click("Raise a brood")
  wait(1s)
}

pub fn is_within(inner: BoundingBox, outer: BoundingBox) -> Bool {
  outer.x <= inner.x
    and inner.x + inner.width <= outer.x + outer.width
    and outer.y <= inner.y
    and inner.y + inner.height <= outer.y + outer.height
}

pub fn window(width: Int, height: Int) -> BoundingBox {
  BoundingBox { x: 0.0, y: 0.0, width: F64(width), height: F64(height) }
}

// How many of these cards are whole on the screen, with neither the tray's edge nor the light table
// over them.
pub fn whole_cards(tab: BrowserTab, selector: Str, screen: BoundingBox) -> Int {
  (tray, table) = (tab.bounding_box(css(".tray")), tab.bounding_box(css(".light-table")))
  tab.bounding_boxes(css(selector)).count(card => {
    is_within(card, screen) and is_within(card, tray) and not card.overlaps(table)
  })
}
