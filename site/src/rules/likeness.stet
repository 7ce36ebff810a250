// How like the fossil a wing is. Each region is judged by itself, on its shape and its spacing.
import ./frame { Region }
import ./survey { Span, Survey, slice_count }
import ./wing { Wing }

// In thousandths, always rounded down.
pub type Score = Int where 0 <= it <= 1000

// No two meshes are the same, so even the fossil's own twin would fall a little short of 1000.
pub const revival: Score = 950

pub fn percent(score: Score) -> Text { "{score / 10}.{score % 10}%" }

pub data Verdict { region: Region, shape: Score, spacing: Score }

// Six genes make the shape and two the spacing, so shape counts double.
pub fn Verdict.score(self) -> Score {
  claim min(@shape, @spacing) <= result <= max(@shape, @spacing)
  claim is_rounded_down(result, 2 * @shape + @spacing, 3)

  (2 * @shape + @spacing) / 3
}

pub fn judge(wing: Wing, fossil: Wing) -> List<Verdict> {
  // Each region is judged once, by that same region of the two wings.
  claim result.map(verdict => verdict.region) == Region.all
  claim every verdict in result {
    verdict.follows_from(Survey(wing, verdict.region), Survey(fossil, verdict.region))
  }

  Region.all.map(region => judge_region(region, Survey(wing, region), Survey(fossil, region)))
}

pub fn overall(verdicts: [Verdict]) -> Score {
  require verdicts.size == 6

  // A wing can't be called the fossil's while any one region is quite unlike it.
  claim if result >= revival {
    every verdict in verdicts { verdict.score() >= 700 }
  }

  claim is_rounded_down(result, verdicts.sum(verdict => Int(verdict.score())), 6)

  verdicts.sum(verdict => Int(verdict.score())) / 6
}

fn judge_region(region: Region, living: Survey, fossil: Survey) -> Verdict {
  claim (result.shape == 1000)
    == every i in 0..slice_count { coincide(living.spans[i], fossil.spans[i]) }
  claim (result.spacing == 1000)
    == (living.cell_length == fossil.cell_length and living.cell_width == fossil.cell_width)
  claim result.region == region and result.follows_from(living, fossil)

  spacing = nearness(living.cell_length, fossil.cell_length)
    + nearness(living.cell_width, fossil.cell_width)
  Verdict { region, shape: overlap(living, fossil), spacing: spacing / 2 }
}

spec fn coincide(a: Span, b: Span) -> Bool { a == b or (a.from == a.to and b.from == b.to) }

// The area that both regions cover, as a share of the area that either does.
fn overlap(one: Survey, other: Survey) -> Score {
  claim (result == 1000) == every i in 0..slice_count { coincide(one.spans[i], other.spans[i]) }
  claim result == thousandths(area_in_both(one, other), area_in_either(one, other))

  var both = 0, either = 0
  for slice in 0..slice_count {
    invariant 0 <= both <= either
    invariant both == range_list(0, slice).sum(i => in_both(one.spans[i], other.spans[i]))
    invariant either == range_list(0, slice).sum(i => in_either(one.spans[i], other.spans[i]))

    (a, b) = (one.spans[slice], other.spans[slice])
    shared = max(min(a.to, b.to) - max(a.from, b.from), 0)
    both += shared
    either += a.width() + b.width() - shared
  }

  share(both, either)
}

// Cells vary far less than shapes do, so each percent between two sizes costs three points.
fn nearness(a: Size, b: Size) -> Score { max(3 * share(min(a, b), max(a, b)) - 2000, 0) }

fn share(part: Int, whole: Int) -> Score {
  require 0 <= part <= whole
  claim (result == 1000) == (part == whole)

  if part == whole { 1000 } else { 1000 * part / whole }
}

// The rest is the scoring as README.md gives it, for the claims above. It never runs.

spec fn Verdict.follows_from(self, living: Survey, fossil: Survey) -> Bool {
  by_length = points_for(living.cell_length, fossil.cell_length)
  by_width = points_for(living.cell_width, fossil.cell_width)
  @shape == thousandths(area_in_both(living, fossil), area_in_either(living, fossil))
    and is_rounded_down(@spacing, by_length + by_width, 2)
}

spec fn is_rounded_down(quotient: Int, total: Int, count: Int) -> Bool {
  quotient * count <= total < (quotient + 1) * count
}

spec fn thousandths(part: Int, whole: Int) -> Int {
  if whole == 0 { 1000 } else { 1000 * part / whole }
}

// Three points are lost for each one by which the smaller size falls short of the larger.
spec fn points_for(a: Int, b: Int) -> Int {
  shortfall = 1000 - if a < b { thousandths(a, b) } else { thousandths(b, a) }
  max(1000 - 3 * shortfall, 0)
}

spec fn area_in_both(one: Survey, other: Survey) -> Int {
  range_list(0, slice_count).sum(i => in_both(one.spans[i], other.spans[i]))
}

spec fn area_in_either(one: Survey, other: Survey) -> Int {
  range_list(0, slice_count).sum(i => in_either(one.spans[i], other.spans[i]))
}

spec fn are_apart(a: Span, b: Span) -> Bool { a.to <= b.from or b.to <= a.from }

spec fn in_both(a: Span, b: Span) -> Int {
  if are_apart(a, b) { 0 } else { min(a.to, b.to) - max(a.from, b.from) }
}

spec fn in_either(a: Span, b: Span) -> Int {
  if are_apart(a, b) {
    (a.to - a.from) + (b.to - b.from)
  } else {
    max(a.to, b.to) - min(a.from, b.from)
  }
}
