// Checks that a plan cuts no offcut whose pieces would all fit in a shorter leftover.
import ./job { Diameter }
import ./plan { Plan }

pub fn passes(cut: Plan) -> Bool {
  claim result == plan.spares_offcuts(cut.job, cut.layouts)

  (job, layouts) = (cut.job, cut.layouts)
  if layouts.all(layout => job.stock[layout.stock].source is :shop(_)) { return true }

  leftovers = leftovers_in_order(cut)
  for at, layout in layouts {
    offcut = job.stock[layout.stock]
    if offcut.source is :shop(_) { continue }
    needed = layout.length_sawn(job) - job.kerf
    own = if layout.bars > 1 { -1 } else { at }
    if has_between(leftovers, offcut.diameter, needed, offcut.length, own) { return false }
  }

  true
}

data Leftover { diameter: Diameter, length: Int, layout: Int }

fn leftovers_in_order(cut: Plan) -> List<Leftover> {
  claim are_in_order(result)
  claim every one in result { is_of(one, cut, one.layout) }
  claim every at in 0..cut.layouts.size {
    any one in result { is_of(one, cut, at) }
  }

  leftovers = List.filled_by(cut.layouts.size, at => {
    layout = cut.layouts[at]
    Leftover {
      diameter: cut.job.stock[layout.stock].diameter,
      length: layout.leftover(cut.job),
      layout: at,
    }
  })

  leftovers.sorted_by(one => (one.diameter, one.length))
}

spec fn is_of(one: Leftover, cut: Plan, at: Int) -> Bool {
  one.layout == at
    and cut.layouts.get(at) is some(layout)
    and cut.job.stock.get(layout.stock)?.diameter == one.diameter
    and one.length == plan.left_over(cut.job, layout)
}

spec fn are_in_order(leftovers: [Leftover]) -> Bool {
  every j, later in leftovers {
    every one in leftovers[..j] { (one.diameter, one.length) <= (later.diameter, later.length) }
  }
}

// Whether any layout but `except` has a leftover that's at least `low` and shorter than `high`.
fn has_between(
  leftovers: [Leftover],
  diameter: Diameter,
  low: Int,
  high: Int,
  except: Int,
) -> Bool {
  proved require are_in_order(leftovers)
  claim result == any one in leftovers {
    one.diameter == diameter and low <= one.length < high and one.layout != except
  }

  first = leftovers.partition_point(one => (one.diameter, one.length) < (diameter, low))
  for at in first..leftovers.size {
    one = leftovers[at]
    if one.diameter != diameter or one.length >= high { break }
    if one.layout != except { return true }
  }

  false
}
