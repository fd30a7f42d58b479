// Makes curves thinner where they're crowded.
import ./drawing { Stroke }
import ./lanes { Gutter, Thickness }
import ./ribbons { Ribbon }
import ./strands { Strand }

spec fn share_a_gutter(one: Ribbon, other: Ribbon) -> Bool {
  max(one.from.book, other.from.book) < min(one.to.book, other.to.book)
}

// Makes each curve thin enough for all of its lanes.
pub fn thinned(take strands: List<Strand>, gutters: [Gutter]) -> List<Strand> {
  // Nothing else changes, and nothing gets thicker, so ribbons stay apart in their gaps.
  claim result.size == strands.size and every at, strand in strands {
    thickness = result[at].stroke.thickness
    result[at] == Strand { ..strand, stroke: Stroke { ..strand.stroke, thickness } }
      and min(3, strand.stroke.thickness) <= thickness <= strand.stroke.thickness
  }

  claim every gold in result {
    every other in result {
      if gold.is_lesson and not gold.is_level and not other.is_level {
        if share_a_gutter(gold.ribbon, other.ribbon) {
          gold.stroke.thickness >= other.stroke.thickness
        }
      }
    }
  }

  // A gold curve limits each gutter that it crosses, which may make another gold one thinner too.
  var limits = List.filled(gutters.size, Thickness(lanes.thickest))
  while strands.first_where(it => is_outdone(it, gutters, limits)) is some(gold) {
    thickness = thickness_in(gold, gutters, limits)
    for book in gold.ribbon.from.book..gold.ribbon.to.book { limits[book] = thickness }
  }

  for edit strand in strands {
    strand.stroke.thickness = thickness_in(strand, gutters, limits)
  }

  strands
}

fn thickness_in(strand: Strand, gutters: [Gutter], limits: [Thickness]) -> Int {
  claim min(3, strand.stroke.thickness) <= result <= strand.stroke.thickness
  claim strand.is_level or every book in strand.ribbon.from.book..strand.ribbon.to.book {
    book < limits.size and result <= limits[book]
  }

  var thickness = strand.stroke.thickness
  if strand.is_level { return thickness }

  for book in strand.ribbon.from.book..strand.ribbon.to.book {
    thickness = min(thickness, min(gutters[book].room_for(strand.tag), limits[book]))
  }

  thickness
}

// It's a gold curve, and one of its gutters allows a thicker one.
fn is_outdone(strand: Strand, gutters: [Gutter], limits: [Thickness]) -> Bool {
  claim result
    or strand.is_level
    or not strand.is_lesson
    or every book in strand.ribbon.from.book..strand.ribbon.to.book {
      book < limits.size and limits[book] <= thickness_in(strand, gutters, limits)
    }

  if strand.is_level or not strand.is_lesson { return false }

  thickness = thickness_in(strand, gutters, limits)
  limits[strand.ribbon.from.book..strand.ribbon.to.book].any(limit => limit > thickness)
}
