// The part of a wing's plane that the light table shows, in micrometres.
import ../rules/geometry { Point }

const left = -3500
const top = -3000
const width = 59_000
const height = 23_000

pub fn view_box() -> Text { "{left} {top} {width} {height}" }

pub fn percent_across(point: Point) -> F64 { 100.0 * F64(point.x - left) / F64(width) }

pub fn percent_down(point: Point) -> F64 { 100.0 * F64(point.y - top) / F64(height) }
