// Brings a part of the map into its frame.
import page { Rect }
import extra/zoomable { Zoom }

// The pixels to leave beside a part. The zoom buttons are along the bottom.
const room_across = 12.0
const room_down = 48.0

// Pans as little as it can. The three rectangles are as they're drawn in the window.
pub fn showing(zoom: Zoom, part: Rect, map: Rect, frame: Rect) -> Zoom {
  Zoom.new(
    scale: zoom.scale,
    x: pan(zoom.x, part.x - map.x, part.width, map.width, frame.width, room_across),
    y: pan(zoom.y, part.y - map.y, part.height, map.height, frame.height, room_down),
  )
}

// `middle` and the result are fractions of the map's length, and the rest are pixels.
fn pan(middle: F64, start: F64, length: F64, map: F64, frame: F64, room: F64) -> F64 {
  centered = (start + length / 2.0) / map
  slack = max((frame - length) / 2.0 - room, 0.0) / map

  // The frame goes no further than the map's edges.
  half_shown = min(frame / map, 1.0) / 2.0
  middle.clamp(centered - slack, centered + slack).clamp(half_shown, 1.0 - half_shown)
}
