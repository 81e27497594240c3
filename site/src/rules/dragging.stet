// What dragging each part of an obstacle does to it.
import ./obstacle { Obstacle, shortest_obstacle, tallest_obstacle }

pub type Handle = body | top | near_edge | far_edge

// A dragged height moves in steps of 10 cm.
pub fn snapped(centimetres: Int) -> Int { (centimetres + 5).floor_div(10) * 10 }

// `along` is in metres and `up` in centimetres, both from where the drag began.
pub fn dragged(obstacle: Obstacle, handle: Handle, along: Int, up: Int, length: Int) -> Obstacle {
  require obstacle.end() <= length

  // Each handle changes its own part alone, and stops at the masts.
  claim result.end() <= length
  claim result == match handle {
    :body => Obstacle { ..obstacle, start: result.start }
    :top => Obstacle { ..obstacle, height: result.height }
    :far_edge => Obstacle { ..obstacle, width: result.width }
    :near_edge => Obstacle { ..obstacle, start: result.start, width: result.width }
  }

  claim if handle == :near_edge { result.end() == obstacle.end() }

  match handle {
    :body => Obstacle {
      ..obstacle,
      start: (obstacle.start + along).clamp(0, length - obstacle.width),
    }
    :top => Obstacle {
      ..obstacle,
      height: snapped(obstacle.height + up).clamp(shortest_obstacle, tallest_obstacle),
    }
    :far_edge => Obstacle {
      ..obstacle,
      width: (obstacle.width + along).clamp(1, length - obstacle.start),
    }
    :near_edge => {
      start = (obstacle.start + along).clamp(0, obstacle.end() - 1)
      Obstacle { ..obstacle, start, width: obstacle.end() - start }
    }
  }
}
