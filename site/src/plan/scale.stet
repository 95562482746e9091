// Turns the frame's pixels into the studio's centimeters.
import ./frame { floor_level, width }

// How many centimeters wide the picture is, where the sitters stand.
pub type FrameWidth = Int where 150 <= it <= 600 and it % 10 == 0

fn centimeters(frame_width: FrameWidth, pixels: F64) -> Int {
  (pixels * F64(frame_width) / F64(width)).round().to_int_clamped()
}

// Left and right are as the camera sees them.
pub fn side_of(x: F64) -> Str {
  if x < F64(width / 2) { "left" } else { "right" }
}

pub fn distance_text(frame_width: FrameWidth, x: F64) -> Text {
  distance = centimeters(frame_width, (x - F64(width / 2)).abs())
  if distance == 0 { "middle" } else { "{distance} cm {side_of(x)}" }
}

// The frame goes a little lower than the floor under the sitters.
pub fn height_text(frame_width: FrameWidth, y: F64) -> Text {
  "{centimeters(frame_width, max(floor_level - y, 0.0))} cm up"
}

pub fn width_text(frame_width: FrameWidth, pixels: Int) -> Text {
  "{centimeters(frame_width, F64(pixels))} cm wide"
}
