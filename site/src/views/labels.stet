// The words that lie over the map: each country's name, and a tag on each heap of held mail.
import shading { Vec2 }
import ../desk
import ../lettering { Plan }
import ../pointer
import ../rules/treaties { office_count }

pub view Labels() {
  live held = desk.world.post.held_by_office()
  live followed = desk.world.followed
  live plan = Plan(desk.world, pointer.lens)
  live places = @plan.lettering()

  <div class="labels" style.font-size="{lettering.font_size(pointer.lens)}px">
    for office in 0..office_count {
      <Label
        place={@places.names[office]}
        class="name"
        class.sender={office == @followed.from}
        class.addressee={office == @followed.to}
      >
        {desk.world.atlas.name(office)}
      </Label>
      if @held[office] > 0 {
        <Label place={@places.tags[office]} class="held">
          {lettering.tag(@held[office], pointer.lens)}
        </Label>
      }
    }
  </div>
}

// `place` is in pixels from the map's middle.
view Label(place: Vec2, children: view(), ...span) {
  live at = pointer.lens.to_screen(Vec2.zero()) + place

  <span style.left="{@at.x}px" style.top="{@at.y}px" ...>children()</span>
}
