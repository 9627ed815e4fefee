// The steps between two layouts of a screen, so that the eye can follow each element to its place.
import ./geometry { Rect }
import ./layout { Layout }

pub const finished = 1000

pub type Progress = Int where 0 <= it <= finished

// It's between its two ends, and has covered that share of the distance, to within a pixel.
spec fn is_partway(now: Int, start: Int, end: Int, progress: Int) -> Bool {
  min(start, end) <= now <= max(start, end)
    and -finished < (now - start) * finished - (end - start) * progress < finished
}

pub fn blend(from: Layout, to: Layout, progress: Progress) -> Layout {
  require from.boxes.size == to.boxes.size

  // On the way, the same elements are hidden as will be at the end.
  claim result.device == to.device and result.boxes.size == to.boxes.size
  claim every i, box in to.boxes { (result.boxes[i] is none) == (box is none) }
  claim if progress == finished { result == to }

  // The frame and each element travel from their old place and size to their new ones. An element
  // that was hidden has no old place, and starts at its new one.
  claim is_partway(result.width, from.width, to.width, progress)
  claim is_partway(result.height, from.height, to.height, progress)
  claim every i, box in result.boxes {
    match (box, from.boxes[i], to.boxes[i]) {
      (some(now), some(start), some(end)) => is_partway(now.x, start.x, end.x, progress)
        and is_partway(now.y, start.y, end.y, progress)
        and is_partway(now.width, start.width, end.width, progress)
        and is_partway(now.height, start.height, end.height, progress)
      else => box == to.boxes[i]
    }
  }

  Layout {
    device: to.device,
    width: mix(from.width, to.width, progress),
    height: mix(from.height, to.height, progress),
    boxes: List.filled_by(to.boxes.size, i => blend_box(from.boxes[i], to.boxes[i], progress)),
  }
}

fn blend_box(start: Rect?, end: Rect?, progress: Progress) -> Rect? {
  to = try end
  from = start else to
  Rect {
    x: mix(from.x, to.x, progress),
    y: mix(from.y, to.y, progress),
    width: mix(from.width, to.width, progress),
    height: mix(from.height, to.height, progress),
  }
}

fn mix(from: Int, to: Int, progress: Progress) -> Int { from + (to - from) * progress / finished }

expect mix(100, 20, 250) == 80 and mix(100, 20, finished) == 20
