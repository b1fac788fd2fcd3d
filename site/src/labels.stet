// Where the arrows' labels go. One that has no clear place is left out.
import ./layout { Spot, box_height, box_width }

// What a box draws beyond its plate: a ring all round, and a knob and a flag on top.
const ring = 5
const crest = 15

// Part of the chart, from its top left corner.
pub data Patch { x: Int, y: Int, width: Size, height: Size }

// The patches that a label could have, best first. A label of the selected box `is_first`.
pub data Wish { patches: List<Patch>, is_first: Bool }

// Returns the patch of each label that's drawn, by its position among the wishes.
pub fn place(wishes: [Wish], boxes: [Spot]) -> Map<Size, Patch> {
  claim every at, patch in result { at < wishes.size and wishes[at].patches.has(patch) }

  // No label overlaps another, or a box.
  claim every at, patch in result {
    every other, neighbor in result { at == other or not patch.is_within(0, neighbor) }
  }

  claim every _, patch in result {
    every box in boxes { not patch.is_within_box(0, box) }
  }

  claim every at in 0..wishes.size { is_settled(at, wishes, boxes, result) }

  var placed = Map<Size, Patch>()
  for is_first in [true, false] {
    for at, wish in wishes {
      invariant every other, _ in placed { wishes[other].is_first or not is_first }
      invariant every other, _ in placed { wishes[other].is_first != is_first or other < at }
      invariant every other, earlier in wishes {
        if (earlier.is_first and not is_first) or (earlier.is_first == is_first and other < at) {
          is_settled(other, wishes, boxes, placed)
        }
      }

      if wish.is_first != is_first { continue }
      placed[at] = wish.patches.first_where(patch => {
        not boxes.any(box => are_close(patch, surround(box)))
          and not placed.any((_, other) => are_close(patch, other))
      }) else continue
    }
  }

  placed
}

// Whether two patches overlap, or leave too little between them for their outlines.
fn are_close(a: Patch, b: Patch) -> Bool {
  a.x < b.x + b.width + 2
    and b.x < a.x + a.width + 2
    and a.y < b.y + b.height + 2
    and b.y < a.y + a.height + 2
}

fn surround(box: Spot) -> Patch {
  Patch {
    x: box.x - box_width / 2 - ring,
    y: box.y - box_height / 2 - crest,
    width: box_width + 2 * ring,
    height: box_height + crest + ring,
  }
}

// Whether a label is drawn, or else each of its patches is next to a box or to a label that's
// drawn. A label that's first gives way only to another that is.
spec fn is_settled(at: Int, wishes: [Wish], boxes: [Spot], placed: Map<Size, Patch>) -> Bool {
  require 0 <= at < wishes.size

  placed.has(at) or every patch in wishes[at].patches {
    (any box in boxes { patch.is_within_box(16, box) }) or any other, neighbor in placed {
      patch.is_within(1, neighbor)
        and other < wishes.size
        and (wishes[other].is_first or not wishes[at].is_first)
    }
  }
}

// With a `gap` of 0, these say whether the two have any point in common.
spec fn Patch.is_within(self, gap: Int, other: Patch) -> Bool {
  max(@x, other.x) <= min(@x + @width, other.x + other.width) + gap
    and max(@y, other.y) <= min(@y + @height, other.y + other.height) + gap
}

spec fn Patch.is_within_box(self, gap: Int, box: Spot) -> Bool {
  max(@x, box.x - box_width / 2) <= min(@x + @width, box.x + box_width / 2) + gap
    and max(@y, box.y - box_height / 2) <= min(@y + @height, box.y + box_height / 2) + gap
}
