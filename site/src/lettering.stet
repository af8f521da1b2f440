// Where the names and tags go. Their letters stop shrinking on a small map, so this is worked out
// in pixels from the map's middle. The sizes here follow those of `.labels` in style.css.
import shading { Vec2, vec2 }
import ./boxes { Box, Wish }
import ./draw/seals { seal_radius }
import ./lens { Lens }
import ./rules/treaties { Office, office_count }
import ./world { World }

const smallest_font: F32 = 8
const heap_size = vec2(4, 4)

// The zoom buttons take this much of the map's bottom right corner.
const zoom_buttons = vec2(114, 42)

pub fn font_size(lens: Lens) -> F32 { (lens.scale() * 2.3).clamp(smallest_font, 22) }

// On a small map, a tag is just its number.
pub fn tag(count: Int, lens: Lens) -> Text {
  if font_size(lens) > smallest_font { "{count} held" } else { "{count}" }
}

type Kind = tag | name

data Label { kind: Kind, wish: Wish }

// All that the labels' places depend on. It's cheap to make and seldom changes, unlike a world.
pub type LabelLayout { labels: List<Label>, frame: Box, obstacles: List<Box>, step: Int }

pub fn LabelLayout.new(world: World, lens: Lens) -> LabelLayout {
  (scale, held) = (lens.scale(), world.post.held_by_office())
  seals =
    world.atlas.land.capitals.map(place => box_at(place * scale, vec2(2, 2) * seal_radius * scale))
  tags = List.filled_by(office_count, office => {
    heap = box_at(world.clearings[office].heap * scale, heap_size * scale)
    home = tag_box(world, office, held[office], lens)
    Label { kind: :tag, wish: Wish { home, subject: heap } }
  })

  names = List.filled_by(office_count, office => {
    Label {
      kind: :name,
      wish: Wish { home: name_box(world, office, lens), subject: seals[office] },
    }
  })

  // The followed sender's heap is kept clear even while it's empty, so that nothing moves.
  followed_heap = tags[world.followed.from].wish.subject
  whole = lens.size * lens.zoom
  LabelLayout {
    labels: tags + names,
    frame: box_at(Vec2.zero(), whole - 4),
    obstacles: seals + [followed_heap, box_at((whole - zoom_buttons) / 2, zoom_buttons)],
    step: pixels(font_size(lens) / 4),
  }
}

// The room that each office's name and tag takes.
pub data Lettering { names: List<Box>, tags: List<Box> }

// A label that finds no room stays where it would like to be, since it still has to show.
pub fn LabelLayout.lettering(self) -> Lettering {
  var placed = Lettering { names: [], tags: [] }
  for i, found in @arrange() {
    box = found else @labels[i].wish.home
    match @labels[i].kind {
      :name => placed.names.push(box)
      :tag => placed.tags.push(box)
    }
  }

  placed
}

fn LabelLayout.arrange(self) -> List<Box?> {
  boxes.arrange(@labels.map(label => label.wish), @frame, @obstacles, @step)
}

// Whose name or tag is at this point. An office has a tag only while it holds some letters.
pub fn Lettering.office_at(self, point: Vec2, held: [Int]) -> Office? {
  for office in reverse 0..office_count {
    if covers(@names[office], point) or (held[office] > 0 and covers(@tags[office], point)) {
      return office
    }
  }

  none
}

// The room that's taken by the names, and by the tags of the offices that hold some letters.
pub fn Lettering.shown(self, held: [Int]) -> List<Box> {
  var found = @names
  for office, tag in @tags {
    if held[office] > 0 { found.push(tag) }
  }

  found
}

fn covers(box: Box, point: Vec2) -> Bool {
  F32(box.left) <= point.x <= F32(box.right) and F32(box.top) <= point.y <= F32(box.bottom)
}

fn name_box(world: World, office: Office, lens: Lens) -> Box {
  width = width_of(world.atlas.name(office))

  // The two ends of the followed mail are on plaques, under a small "from" or "to".
  is_followed = office == world.followed.from or office == world.followed.to
  size = if is_followed { vec2(max(width, 2.9) + 0.7, 2.1) } else { vec2(width, 1) }
  box_at(world.clearings[office].name * lens.scale(), size * font_size(lens) + 1)
}

// Every office has room for a tag of two digits, so that nothing moves as a heap comes and goes. It
// hangs aslant over the heap's lower half.
fn tag_box(world: World, office: Office, held: Int, lens: Lens) -> Box {
  (heap, font) = (world.clearings[office].heap * lens.scale(), font_size(lens) * 0.8)
  level = vec2(width_of(tag(max(held, 10), lens)) + 0.6, 1.25) * font
  slanted = level + vec2(level.y, level.x) * 0.125
  box_at(heap + vec2(0, 1.3 * font), slanted + 1)
}

// In ems, as spaced bold capitals. It's meant to be enough for any of the page's fonts.
fn width_of(text: Str) -> F32 {
  var width: F32 = 0
  for letter in text.upper_ascii().chars { width += letter_width(letter) + 0.08 }
  width
}

table letter_width(letter: Char) -> F32 {
  ' ' or 'I' => 0.46
  'M' or 'W' => 1.1
  '0'..='9'  => 0.7
  else       => 0.8
}

// The least box of whole pixels that covers this rectangle.
fn box_at(center: Vec2, size: Vec2) -> Box {
  (low, high) = (center - size / 2, center + size / 2)
  Box { left: -pixels(-low.x), top: -pixels(-low.y), right: pixels(high.x), bottom: pixels(high.y) }
}

fn pixels(length: F32) -> Int {
  length.ceil().to_int() else panic("a window has a finite size")
}

pub fn middle(box: Box) -> Vec2 {
  vec2(F32(box.left + box.right), F32(box.top + box.bottom)) / 2
}
