// Finds room for some rectangles, each as near as it can be to where it's wanted.

// Its edges are in whole pixels, with y running down.
pub data Box { left: Int, top: Int, right: Int, bottom: Int }

// A box would like to be at `home`. If it has to move, it should stay by its `subject`.
pub data Wish { home: Box, subject: Box }

// Boxes move by whole steps, and one that finds no room anywhere in the frame gets none.
pub fn arrange(wishes: [Wish], frame: Box, obstacles: [Box], step: Int) -> List<Box?> {
  require step > 0
  claim is_arrangement(result, wishes, frame, obstacles)

  // The largest are the hardest to fit in, so they have first choice.
  order = List.filled_by(wishes.size, i => i).sorted_by(i => -wishes[i].home.area())
  var placed = List<Box?>.filled(wishes.size, none), taken = obstacles.list()
  for i in order {
    // A new box is clear of all that's taken, and so of each one that has a place.
    invariant every found in placed {
      if found is some(box) { taken.has(box) }
    }

    box = room_for(wishes[i], frame, taken, step) else continue
    placed[i] = box
    taken.push(box)
  }

  placed
}

// Looks in ever larger diamonds around the box's home, until nothing further out could be better.
fn room_for(wish: Wish, frame: Box, taken: [Box], step: Int) -> Box? {
  claim if result is some(box) {
    fits(box, wish, frame) and every other in taken { are_apart(box, other) }
  }

  usual_gap = max(wish.home.gap(wish.subject), 0)
  var best: Box? = none, least_cost = Int.max_value()
  for steps in 0..=(frame.width() + frame.height()) / step {
    if steps * step >= least_cost { break }
    for across in -steps..=steps {
      for down in [steps - across.abs(), across.abs() - steps] {
        box = wish.home.moved(across * step, down * step)
        cost = steps * step + 4 * max(box.gap(wish.subject) - usual_gap, 0)
        if cost < least_cost and frame.holds(box) and taken.all(other => box.gap(other) >= 0) {
          (best, least_cost) = (box, cost)
        }
      }
    }
  }

  best
}

pub fn Box.width(self) -> Int { @right - @left }

pub fn Box.height(self) -> Int { @bottom - @top }

fn Box.area(self) -> Int { @width() * @height() }

fn Box.moved(self, across: Int, down: Int) -> Box {
  Box { left: @left + across, top: @top + down, right: @right + across, bottom: @bottom + down }
}

fn Box.holds(self, other: Box) -> Bool {
  @left <= other.left and other.right <= @right and @top <= other.top and other.bottom <= @bottom
}

// This is negative if they overlap.
fn Box.gap(self, other: Box) -> Int {
  max(max(@left - other.right, other.left - @right), max(@top - other.bottom, other.top - @bottom))
}

// Whether each box that has a place fits, and is clear of the obstacles and of all the others.
spec fn is_arrangement(placed: [Box?], wishes: [Wish], frame: Box, obstacles: [Box]) -> Bool {
  placed.size == wishes.size and every i, found in placed {
    if found is some(box) {
      fits(box, wishes[i], frame)
        and (every obstacle in obstacles { are_apart(box, obstacle) })
        and every j, rival in placed {
          if j != i and rival is some(other) { are_apart(box, other) }
        }
    }
  }
}

// Whether the box is of the size that was wished for, and inside the frame.
spec fn fits(box: Box, wish: Wish, frame: Box) -> Bool {
  box.right - box.left == wish.home.right - wish.home.left
    and box.bottom - box.top == wish.home.bottom - wish.home.top
    and frame.left <= box.left
    and frame.top <= box.top
    and box.right <= frame.right
    and box.bottom <= frame.bottom
}

spec fn are_apart(a: Box, b: Box) -> Bool {
  a.right <= b.left or b.right <= a.left or a.bottom <= b.top or b.bottom <= a.top
}
