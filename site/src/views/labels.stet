// The words that lie over the map: each country's name, and a tag on each heap of held mail.
import shading { Vec2 }
import ../desk
import ../pointer
import ../rules/treaties { office_count }

pub view Labels() {
  live held = desk.world.post.held_by_office()
  live followed = desk.world.followed

  <div class="labels" style.font-size="{(pointer.lens.scale() * 2.3).clamp(8, 22)}px">
    for office in 0..office_count {
      clearing = desk.world.clearings[office]
      <Label
        place={clearing.name}
        class="name"
        class.sender={office == @followed.from}
        class.addressee={office == @followed.to}
      >
        {desk.world.atlas.name(office)}
      </Label>
      if @held[office] > 0 {
        <Label place={clearing.heap} class="held">"{@held[office]} held"</Label>
      }
    }
  </div>
}

view Label(place: Vec2, children: view(), ...span) {
  live at = pointer.lens.to_screen(place)

  <span style.left="{@at.x}px" style.top="{@at.y}px" ...>children()</span>
}
