// The line that a treaty is drawn along, and that its mail follows. It's a shallow arc.
import shading { Quad, Vec2, abs, saturate, sign, vec2 }

// The middle of the arc is `bow` to the right of the straight line from `from` to `to`.
pub data Road { from: Vec2, to: Vec2, bow: F32 }

// A road bows away from the middle of the map, so it's the same curve from either end.
pub fn Road.between(from: Vec2, to: Vec2) -> Road {
  Road {
    from,
    to,
    bow: sign((to - from).perpendicular().dot(from + to)) * (to - from).length() * 0.07,
  }
}

pub fn Road.length(self) -> F32 { max((@to - @from).length(), 0.01) }

fn Road.forward(self) -> Vec2 { (@to - @from) / @length() }

// `progress` runs from 0 to 1.
pub fn Road.point(self, progress: F32) -> Vec2 {
  @from.mix(@to, progress) + @forward().perpendicular() * (@bow * 4 * progress * (1 - progress))
}

pub fn Road.heading(self, progress: F32) -> Vec2 {
  (@point(progress + 0.01) - @point(progress - 0.01)).normalize_or_zero()
}

// How far along the road a place is, and how far to its right.
pub fn Road.locate(self, place: Vec2) -> Vec2 {
  along = (place - @from).dot(@forward())
  vec2(along, (place - @point(saturate(along / @length()))).dot(@forward().perpendicular()))
}

pub fn Road.distance_to(self, place: Vec2) -> F32 {
  (place - @point(saturate(@locate(place).x / @length()))).length()
}

// A rectangle that covers all within `margin` of the road.
pub fn Road.quad(self, margin: F32) -> Quad {
  right = @forward().perpendicular()
  Quad {
    center: @from.mix(@to, 0.5) + right * (@bow / 2),
    across: @forward() * (@length() / 2 + margin),
    down: right * (abs(@bow) / 2 + margin),
  }
}
