// Follows meals down every path and round every loop, to find what each group has to grow for a ton
// to be taken from another. Floats are quick enough for a slider, but can't tell a loop that just
// breaks even from one that nearly does. So they're used only where their rounding can't matter.
import big { Integer }

// A float's figure is kept if it's sure to be within this part of the right one.
const tolerance = 1e-7

// Floats this small have few digits. Even a fleet's catch doesn't bring one up to what's printed.
const negligible = 1e-318

// What a ton of one group grows in a year, and what it eats of each group, in the same unit.
pub data Meals { grown: Int, eaten: List<Int> } where grown > 0

// Returns, for a ton taken from each group, the tons that every group has to grow. That's none if a
// loop beneath it eats at least as much as it grows. A figure too large for a float is infinite.
pub fn follow(web: [Meals]) -> List<List<F64>?> {
  require every meals in web { meals.eaten.size == web.size }

  (least, most) = (follow_in_floats(web, :down), follow_in_floats(web, :up))
  is_sure = every group, low in least { are_close(low, most[group]) }
  if is_sure { follow_in_floats(web, :nearest) } else { follow_exactly(web) }
}

fn are_close(least: List<F64>?, most: List<F64>?) -> Bool {
  (some(low), some(high)) = (least, most) else return least is none and most is none
  every at, tons in low { high[at] - tons <= tons * tolerance + negligible }
}

// Each step below can only give more if it's given more. So rounding every result down gives
// figures that are surely not too large, and rounding up gives ones that are surely not too small.
table Rounding | direction: F64 {
  down         | -1.0
  nearest      | 0.0
  up           | 1.0
}

// Moves a result past any error in it. An overflow becomes NaN or stays infinite, and so is never
// taken as sure.
fn Rounding.apply(self, result: F64) -> F64 {
  result + @direction * (result.abs() * F64.epsilon() + 5e-324)
}

// What a group eats of a food. Of its own kind, it's what it eats beyond what it grows.
fn net_eaten(web: [Meals], eater: Size, food: Size) -> Int {
  web[eater].eaten[food] - if food == eater { web[eater].grown } else { 0 }
}

// This is Gauss-Jordan inversion in place. Each step puts one group's meals in place of that group,
// in the rows of all that eat it. `spare` is what's left of a ton of it once the loops through the
// earlier groups have had their part, and if nothing is, the group is passed over as endless.
fn follow_in_floats(web: [Meals], rounding: Rounding) -> List<List<F64>?> {
  size = web.size
  var endless = List<Size>()
  var rows = List.filled_by(size, eater => List.filled_by(size, food => {
    net = net_eaten(web, eater, food)
    if net == 0 { 0.0 } else { rounding.apply(F64(net) / F64(web[eater].grown)) }
  }))

  for at in 0..size {
    spare = -rows[at][at]
    if spare <= 0.0 {
      endless.push(at)
      continue
    }

    rows[at][at] = 1.0
    pivot = rows[at].map(tons => if tons <= 0.0 { 0.0 } else { rounding.apply(tons / spare) })
    for edit row in rows {
      factor = replace(edit row[at], 0.0)
      if factor <= 0.0 { continue }
      for food, tons in pivot {
        if tons <= 0.0 { continue }
        row[food] = rounding.apply(row[food] + rounding.apply(factor * tons))
      }
    }

    rows[at] = pivot
  }

  List.filled_by(size, group => {
    if endless.any(at => at == group or rows[group][at] > 0.0) {
      none
    } else {
      some(copy rows[group])
    }
  })
}

// This takes the same steps in whole numbers, over one denominator. Each is the last step's
// `spare`, which divides the next step's numbers evenly, as Bareiss showed.
fn follow_exactly(web: [Meals]) -> List<List<F64>?> {
  size = web.size
  var endless = List<Size>(), denominator = Integer.from_int(1)
  var rows = List.filled_by(size, eater => {
    List.filled_by(size, food => Integer.from_int(net_eaten(web, eater, food)))
  })

  for at in 0..size {
    spare = rows[at][at].neg()
    if spare.sign() <= 0 {
      endless.push(at)
      continue
    }

    rows[at][at] = copy denominator
    pivot = copy rows[at]
    for eater, edit row in rows {
      if eater == at { continue }
      factor = replace(edit row[at], Integer.from_int(0))
      for food, edit number in row {
        number = number.mul(spare)
            .add(factor.mul(pivot[food]))
            .div_rem_truncated(denominator)?.quotient
          else panic("the denominator is positive")
      }
    }

    denominator = spare
  }

  List.filled_by(size, group => {
    if endless.any(at => at == group or not rows[group][at].is_zero()) { return none }
    some(List.filled_by(size, food => {
      rows[group][food].mul_int(web[food].grown).divide_to_float(denominator) else F64.infinity()
    }))
  })
}
