// What dragging each part of an obstacle does to it.
import ./obstacle { Obstacle, shortest_obstacle, tallest_obstacle }

pub type Handle = body | top | near_edge | far_edge

// A dragged height moves in steps of 10 cm.
pub fn snapped(centimetres: Int) -> Int { (centimetres + 5).floor_div(10) * 10 }

// `along` is in metres and `up` in centimetres, both from where the drag began.
pub fn dragged(obstacle: Obstacle, handle: Handle, along: Int, up: Int, length: Int) -> Obstacle {
  match handle {
    :body => Obstacle {
      ..obstacle,
      start: (obstacle.start + along).clamp(0, length - obstacle.width),
    }
    :top => Obstacle {
      ..obstacle,
      height: snapped(obstacle.height + up).clamp(shortest_obstacle, tallest_obstacle),
    }
    :far_edge => Obstacle {
      ..obstacle,
      width: (obstacle.width + along).clamp(1, length - obstacle.start),
    }
    :near_edge => {
      start = (obstacle.start + along).clamp(0, obstacle.end() - 1)
      Obstacle { ..obstacle, start, width: obstacle.end() - start }
    }
  }
}
