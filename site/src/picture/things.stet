// An obstacle in the side view. On a day when it isn't there, only its outline shows.
import ../editor
import ../rules/dragging { Handle }
import ../rules/obstacle { Obstacle }
import ../words
import ./frame { Frame }
import ./gesture
import ./scenery { Scenery }

pub view Thing(frame: Frame, index: Size, obstacle: Obstacle) {
  live ground = editor.plan.field.ground
  live is_there = obstacle.is_there(editor.day)
  live middle = (frame.x(obstacle.start) + frame.x(obstacle.end())) / 2.0
  live top = frame.y(@ground.top_of(obstacle, obstacle.middle()))

  <g
    class="thing"
    class.absent={not @is_there}
    class.selected={editor.selected == index}
    on.pointerdown={gesture.offer(:obstacle(index, :body))}
  >
    if @is_there {
      <Scenery frame={frame} ground={@ground} obstacle={obstacle}/>
    }
    <polygon class="outline" points={frame.obstacle_points(@ground, obstacle)}/>
    <text class="name" x={@middle} y={@top - if @is_there { 10.0 } else { 24.0 }}>
      {obstacle.title()}
    </text>
    if not @is_there {
      <text class="when" x={@middle} y={@top - 10.0}>
        {words.absence(editor.plan.calendar, obstacle, editor.day)}
      </text>
    }
  </g>
}

// The knobs that resize the selected obstacle.
pub view Handles(frame: Frame, index: Size, obstacle: Obstacle) {
  for handle in [Handle.near_edge, :far_edge, :top] {
    position = match handle {
      :near_edge => obstacle.start
      :far_edge => obstacle.end()
      else => obstacle.middle()
    }
    drop = if handle == :top { 0 } else { obstacle.height / 2 }
    level = editor.plan.field.ground.top_of(obstacle, position) - drop
    <circle
      data-handle={handle.name}
      cx={frame.x(position)}
      cy={frame.y(level)}
      r="6"
      on.pointerdown={gesture.offer(:obstacle(index, handle))}
    />
  }
}
