// Where the bookmarks' ribbons go on the book's edge.
//
// All lengths here are in moments, so a ribbon's own place starts at its moment.
import ../diary/calendar { moment_count }
import ../diary/diary { MomentNumber }

pub type Thickness = Int where 1 <= it <= moment_count

pub data Ribbon { top: Int, bottom: Int }

// Whether each is in sight between those two points, under the last and clear of it.
spec fn are_stacked(ribbons: [Ribbon], from: Int, to: Int) -> Bool {
  (every ribbon in ribbons { from <= ribbon.top < ribbon.bottom <= to })
    and every i in 1..ribbons.size { ribbons[i - 1].bottom <= ribbons[i].top }
}

spec fn has_room(moments: [MomentNumber], i: Int, thickness: Int) -> Bool {
  (i == 0 or moments[i - 1] + thickness <= moments[i])
    and (i == moments.size - 1 or moments[i] + thickness <= moments[i + 1])
}

pub fn lay_out(moments: [MomentNumber], thickness: Thickness) -> List<Ribbon> {
  require every i in 1..moments.size { moments[i - 1] < moments[i] }

  claim result.size == moments.size and are_stacked(result, 0, moment_count + thickness)
  claim every i, ribbon in result {
    if has_room(moments, i, thickness) {
      ribbon.top == moments[i] and ribbon.bottom == moments[i] + thickness
    }
  }

  claim never panics

  // Those that would overlap are a bunch, which may spread halfway to the next.
  var ribbons = List<Ribbon>(), from = 0
  for last, moment in moments {
    // The bunch so far starts at the first moment that has no ribbon yet.
    invariant ribbons.size <= last and 0 <= from and are_stacked(ribbons, 0, from)
    invariant if last < moments.size {
      from <= moments[ribbons.size] and last - ribbons.size <= moments[last] - moments[ribbons.size]
    } else {
      ribbons.size == last and from <= moment_count + thickness
    }

    invariant every i in ribbons.size..last { moments[i + 1] < moments[i] + thickness }

    next = moments.get(last + 1)
    if next is some(it) and it < moment + thickness { continue }
    to = if next is some(it) { (moment + thickness + it) / 2 } else { moment_count + thickness }
    ribbons += spread(moments[ribbons.size], moment, last + 1 - ribbons.size, thickness, from, to)
    from = to
  }

  ribbons
}

// Centers a bunch on its own place as nearly as the room allows, and thins it only if it must.
fn spread(
  first: MomentNumber,
  last: MomentNumber,
  count: Int,
  thickness: Thickness,
  from: Int,
  to: Int,
) -> List<Ribbon> {
  proved require 0 <= from <= first and last + thickness <= to and 1 <= count <= last - first + 1
  claim result.size == count and are_stacked(result, from, to)
  claim if first == last {
    result[0].top == first and result[0].bottom == first + thickness
  }

  share = min(thickness, (to - from) / count)
  top = ((first + last + thickness - count * share) / 2).clamp(from, to - count * share)
  List.filled_by(count, i => Ribbon { top: top + i * share, bottom: top + (i + 1) * share })
}
