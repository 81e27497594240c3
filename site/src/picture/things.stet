// An obstacle in the side view. On a day when it isn't there, only its outline shows.
import ../editor
import ../rules/obstacle { Obstacle }
import ../words
import ./frame { Frame, peak_of }
import ./scenery { Scenery }

pub view Thing(frame: Frame, index: Size, obstacle: Obstacle) {
  live ground = editor.plan.field.ground
  live is_there = obstacle.is_there(editor.day)
  live middle = (frame.x(obstacle.start) + frame.x(obstacle.end())) / 2.0
  live top = frame.y(peak_of(@ground, obstacle))

  <g class="thing" class.absent={not @is_there} class.selected={editor.selected == index}>
    if @is_there {
      <Scenery frame={frame} ground={@ground} obstacle={obstacle}/>
    }
    <polygon class="outline" points={frame.obstacle_points(@ground, obstacle)}/>
    <text class="name" x={@middle} y={@top - if @is_there { 6.0 } else { 20.0 }}>
      {obstacle.title()}
    </text>
    if not @is_there {
      <text class="when" x={@middle} y={@top - 6.0}>
        {words.absence(editor.plan.calendar, obstacle, editor.day)}
      </text>
    }
  </g>
}
