// Sets figures side by side along ridges, wrapping as the words of a paragraph do.

// Up to this many pixels of figures stay on one ridge, which is room for a month of days.
const one_ridge_width = 3000

// With more, each ridge is about as long as the stack of them would be at this height apiece.
const ridge_share = 520

// The room that a figure needs: `rise` above its ridge's baseline, and `drop` below it.
pub data Figure { width: Size, rise: Size, drop: Size }

pub data Spot { left: Size, baseline: Size }

// The figures `first..end` stand on this ridge.
pub data Ridge { first: Size, end: Size, baseline: Size }

pub data Layout { spots: List<Spot>, ridges: List<Ridge>, width: Size, height: Size }

// Whether the later figure is wholly to the right of the earlier on one ridge, or wholly below it.
pub spec fn is_clear_of(earlier: Figure, here: Spot, later: Figure, there: Spot) -> Bool {
  (here.baseline == there.baseline and here.left + earlier.width <= there.left)
    or here.baseline + earlier.drop <= there.baseline - later.rise
}

spec fn are_apart(figures: [Figure], spots: [Spot]) -> Bool {
  spots.size <= figures.size and every later in 0..spots.size {
    every earlier in 0..later {
      is_clear_of(figures[earlier], spots[earlier], figures[later], spots[later])
    }
  }
}

// Whether the figure is wholly inside the layout, when it stands on the spot `at`.
pub spec fn holds(layout: Layout, at: Int, figure: Figure) -> Bool {
  spot = layout.spots[at]
  spot.left + figure.width <= layout.width
    and figure.rise <= spot.baseline <= layout.height - figure.drop
}

pub fn arrange(figures: [Figure]) -> Layout {
  claim result.spots.size == figures.size and are_apart(figures, result.spots)
  claim every at, figure in figures { holds(result, at, figure) }

  wrap_at = ridge_width(figures.sum(figure => figure.width))
  var layout = Layout { spots: [], ridges: [], width: 0, height: 0 }
  while layout.spots.size < figures.size {
    // What's placed is apart.
    invariant are_apart(figures, layout.spots)

    // All of it is above where the next ridge begins.
    invariant every at, spot in layout.spots { spot.baseline + figures[at].drop <= layout.height }

    first = layout.spots.size
    end = ridge_end(figures, first, wrap_at)
    (rise, drop) = tallest(figures[first..end])
    baseline = layout.height + rise

    var left = 0
    for at in first..end {
      invariant layout.spots.size == at and are_apart(figures, layout.spots)
      invariant every done, spot in layout.spots {
        if done < first {
          spot.baseline + figures[done].drop <= baseline - rise
        } else {
          spot.baseline == baseline and spot.left + figures[done].width <= left
        }
      }

      layout.spots.push(Spot { left, baseline })
      left += figures[at].width
    }

    layout.ridges.push(Ridge { first, end, baseline })
    layout.width = max(layout.width, left)
    layout.height = baseline + drop
  }

  layout
}

// Shares the total evenly, so that the last ridge isn't nearly bare.
fn ridge_width(total: Size) -> Size {
  longest = max(one_ridge_width, (total * ridge_share).isqrt())
  total.ceil_div(max(total.ceil_div(longest), 1))
}

// A ridge takes figures until it's at least `wrap_at` long.
fn ridge_end(figures: [Figure], first: Size, wrap_at: Size) -> Size {
  claim if first < figures.size { first < result <= figures.size }

  var end = first + 1, width = figures[first].width
  while end < figures.size and width < wrap_at {
    width += figures[end].width
    end += 1
  }

  end
}

// The greatest rise and the greatest drop.
fn tallest(figures: [Figure]) -> (Size, Size) {
  claim every figure in figures { figure.rise <= result.0 and figure.drop <= result.1 }

  (figures.map(figure => figure.rise).max() else 0, figures.map(figure => figure.drop).max() else 0)
}
