// The words that lie over the map: each country's name, and a tag on each heap of held mail.
import shading { Vec2 }
import ../boxes { Box }
import ../desk
import ../lettering
import ../pointer
import ../rules/treaties { office_count }

pub view Labels() {
  live held = desk.world.post.held_by_office()
  live followed = desk.world.followed

  <div class="labels" style.font-size="{lettering.font_size(pointer.lens)}px">
    for office in 0..office_count {
      <Label
        box={pointer.labels.names[office]}
        class="name"
        class.sender={office == @followed.from}
        class.addressee={office == @followed.to}
      >
        {desk.world.atlas.name(office)}
      </Label>
      if @held[office] > 0 {
        <Label box={pointer.labels.tags[office]} class="held">
          {lettering.tag(@held[office], pointer.lens)}
        </Label>
      }
    }
  </div>
}

// `box` is in pixels from the map's middle.
view Label(box: Box, children: view(), ...span) {
  live at = pointer.lens.to_screen(Vec2.zero()) + lettering.middle(box)

  <span style.left="{@at.x}px" style.top="{@at.y}px" ...>children()</span>
}
