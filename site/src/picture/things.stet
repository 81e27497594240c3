// An obstacle in the side view. On a day when it isn't there, only its outline shows.
import ../editor
import ../rules/dragging { Handle }
import ../rules/obstacle { Obstacle }
import ../words
import ./captions { Upright }
import ./frame { Frame }
import ./gesture
import ./scenery { Scenery }

pub view Thing(frame: Frame, index: Size, obstacle: Obstacle) {
  live ground = editor.plan.field.ground
  live is_there = obstacle.is_there(editor.day)

  <g
    class="thing"
    class.absent={not @is_there}
    class.selected={editor.selected == index}
    on.pointerdown={gesture.offer(:obstacle(index, :body))}
  >
    if @is_there {
      <Scenery frame={frame} ground={@ground} obstacle={obstacle}/>
    }
    <polygon class="outline" points={frame.obstacle_points(@ground, obstacle)}/>
  </g>
}

// Captions are drawn after all the obstacles, so that none is hidden.
pub view Caption(frame: Frame, uprights: [Upright], obstacle: Obstacle) {
  live is_there = obstacle.is_there(editor.day)
  live when = if @is_there { "" } else { words.absence(editor.plan.calendar, obstacle, editor.day) }
  live y = frame.y(editor.plan.field.ground.top_of(obstacle, obstacle.middle()))
  live place =
    captions.place(frame, uprights, frame.x(obstacle.middle()), @y - 4.0, [obstacle.title(), @when])

  <g
    class="caption"
    class.absent={not @is_there}
    text-anchor={@place.1.name}
    transform="translate({@place.0} {@y})"
  >
    <text class="name" y={if @is_there { -10 } else { -24 }}>
      {obstacle.title()}
    </text>
    if not @is_there { <text class="when" y="-10">{@when}</text> }
  </g>
}

// The knobs that resize the selected obstacle.
pub view Handles(frame: Frame, index: Size, obstacle: Obstacle) {
  for handle in [Handle.near_edge, :far_edge, :top] {
    position = match handle {
      :near_edge => obstacle.start
      :far_edge => obstacle.end()
      else => obstacle.middle()
    }
    drop = if handle == :top { 0 } else { obstacle.height / 2 }
    level = editor.plan.field.ground.top_of(obstacle, position) - drop
    <circle
      data-handle={handle.name}
      cx={frame.x(position)}
      cy={frame.y(level)}
      r="6"
      on.pointerdown={gesture.offer(:obstacle(index, handle))}
    />
  }
}
