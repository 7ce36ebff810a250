// How like the fossil a wing is. Each region is judged by itself, on its shape and its spacing.
import ./frame { Region }
import ./survey { Span, Survey, slice_count }
import ./wing { Wing }

// In thousandths, always rounded down.
pub type Score = Int where 0 <= it <= 1000

// No two meshes are the same, so even the fossil's own twin would fall a little short of 1000.
pub const revival: Score = 950

pub fn percent(score: Score) -> Text { "{score / 10}.{score % 10}%" }

pub data Verdict { region: Region, shape: Score, spacing: Score }

// Six genes make the shape and two the spacing, so shape counts double.
pub fn Verdict.score(self) -> Score {
  claim min(@shape, @spacing) <= result <= max(@shape, @spacing)

  (2 * @shape + @spacing) / 3
}

pub fn judge(wing: Wing, fossil: Wing) -> List<Verdict> {
  Region.all.map(region => judge_region(region, Survey(wing, region), Survey(fossil, region)))
}

pub fn overall(verdicts: [Verdict]) -> Score {
  require verdicts.size == 6

  // A wing can't be called the fossil's while any one region is quite unlike it.
  claim if result >= revival {
    every verdict in verdicts { verdict.score() >= 700 }
  }

  verdicts.sum(verdict => Int(verdict.score())) / 6
}

fn judge_region(region: Region, living: Survey, fossil: Survey) -> Verdict {
  claim (result.shape == 1000)
    == every i in 0..slice_count { coincide(living.spans[i], fossil.spans[i]) }
  claim (result.spacing == 1000)
    == (living.cell_length == fossil.cell_length and living.cell_width == fossil.cell_width)

  spacing = nearness(living.cell_length, fossil.cell_length)
    + nearness(living.cell_width, fossil.cell_width)
  Verdict { region, shape: overlap(living, fossil), spacing: spacing / 2 }
}

spec fn coincide(a: Span, b: Span) -> Bool { a == b or (a.from == a.to and b.from == b.to) }

// The area that both regions cover, as a share of the area that either does.
fn overlap(one: Survey, other: Survey) -> Score {
  claim (result == 1000) == every i in 0..slice_count { coincide(one.spans[i], other.spans[i]) }

  var both = 0, either = 0
  for slice in 0..slice_count {
    invariant 0 <= both <= either

    (a, b) = (one.spans[slice], other.spans[slice])
    shared = max(min(a.to, b.to) - max(a.from, b.from), 0)
    both += shared
    either += a.width() + b.width() - shared
  }

  share(both, either)
}

// Cells vary far less than shapes do, so each percent between two sizes costs three points.
fn nearness(a: Size, b: Size) -> Score { max(3 * share(min(a, b), max(a, b)) - 2000, 0) }

fn share(part: Int, whole: Int) -> Score {
  require 0 <= part <= whole
  claim (result == 1000) == (part == whole)

  if part == whole { 1000 } else { 1000 * part / whole }
}
