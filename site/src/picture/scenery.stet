// What each kind of obstacle looks like. Each stays within the outline that the rules use.
import ../rules/ground { Ground }
import ../rules/obstacle { Obstacle }
import ./frame { Frame }

pub view Scenery(frame: Frame, ground: Ground, obstacle: Obstacle) {
  live left = frame.x(obstacle.start)
  live width = frame.x(obstacle.end()) - @left
  live height = frame.rise(obstacle.height)
  live top = frame.y(ground.top_of(obstacle, obstacle.start))

  if obstacle.kind.is_rigid {
    // The props under it run down behind the ground.
    <rect fill="#2a2540" x={@left} y={@top + @height} width={@width} height={frame.height}/>
    <g transform="translate({@left} {@top}) scale({@width / 100.0} {@height / 100.0})">
      match obstacle.kind {
        :truck => <Truck squash={@height / @width}/>
        :stage => <Stage/>
        :wheel => <Wheel/>
        else => <Marquee/>
      }
    </g>
  } else {
    <Row frame={frame} ground={ground} obstacle={obstacle}/>
  }
}

// People or trees, side by side, each standing on the ground beneath it.
view Row(frame: Frame, ground: Ground, obstacle: Obstacle) {
  live width = frame.x(obstacle.end()) - frame.x(obstacle.start)
  live height = frame.rise(obstacle.height)
  live spacing = max(@height * if obstacle.kind == :crowd { 0.17 } else { 0.42 }, 4.0)
  live count = (@width / @spacing).to_int_clamped(1, 120)
  live step = @width / (F64(@count) + 0.7)

  for index in 0..@count {
    x = frame.x(obstacle.start) + @step * F64(index)
    position =
      frame.metres_at(x + @step * 0.85).round().to_int_clamped(obstacle.start, obstacle.end())
    tall = @height * (1.0 - F64(index * 3 % 5) * 0.04)
    y = frame.y(ground.level_at(position)) - tall
    <g transform="translate({x} {y}) scale({@step * 0.017} {tall / 100.0})">
      if obstacle.kind == :crowd { <Person number={index}/> } else { <Tree number={index}/> }
    </g>
  }
}

// The rest are each drawn in a square of 100 by 100.

view Person(number: Int) {
  <g class="person" fill="hsl({number * 67 % 360} 75% 72%)">
    <ellipse cx="50" cy="27" rx="21" ry="7.5"/>
    <path d="M24 42q0 -6 26 -6t26 6v30l-5 34H54L50 76L46 106H29l-5 -34z"/>
    if number % 3 != 1 { <path d="M24 46L0 4l12 -2l26 38z"/> }
    if number % 2 == 0 { <path d="M76 46L100 2L88 0L62 40z"/> }
  </g>
}

view Tree(number: Int) {
  <path fill="#5d4330" d="M45 50h10v60H45z"/>
  <g fill="hsl({138 + number % 3 * 12} 42% {36 + number % 2 * 8}%)">
    <ellipse cx="50" cy="22" rx="33" ry="22"/>
    <ellipse cx="30" cy="48" rx="30" ry="21"/>
    <ellipse cx="70" cy="46" rx="30" ry="22"/>
  </g>
}

// `squash` keeps the wheels round, whatever shape the truck is stretched to.
view Truck(squash: F64) {
  <path fill="#e8ecf4" d="M0 0h72v82H0z"/>
  <path fill="#4f9fe0" d="M0 50h72v12H0zM74 30h17l9 26v26H74z"/>
  <path fill="#c9ecff" d="M79 37h10l6 18H79z"/>
  <path fill="#353a52" d="M0 82h100v6H0z"/>
  for x in [14, 36, 85] {
    <ellipse fill="#12142b" cx={x} cy="91" rx={min(9.0 * squash, 11.0)} ry="9"/>
    <ellipse fill="#aab2c8" cx={x} cy="91" rx={min(3.0 * squash, 4.0)} ry="3"/>
  }
}

view Stage() {
  <path fill="#191433" d="M2 8h96v92H2z"/>
  for lamp in 0..4 {
    x = 23 + lamp * 18
    <path class="light" fill="hsl({300 + lamp * 85} 95% 68%)" d="M{x - 1} 14h2l15 72h-32z"/>
  }
  <path
    class="truss"
    d="M1 86V10h6v76zM93 86V10h6v76zM1 10{"l6 4.75l-6 4.75".repeat(8)}M93 10{"l6 4.75l-6 4.75".repeat(8)}"
  />
  <path fill="#d9488c" d="M0 12V3l4 -3h92l4 3v9z"/>
  <path fill="#ffd98a" d="M30 4.5h40v3H30z"/>
  <path fill="#3b3560" d="M0 86h100v14H0z"/>
  <g fill="#0d0a20">
    <path d="M10 68h10v18H10zM80 68h10v18H80z"/>
    for x in [36, 50, 64] {
      <ellipse cx={x} cy="67" rx="2.4" ry="2.2"/>
      <path d="M{x - 3} 70h6l-1 16h-4z"/>
    }
  </g>
}

view Marquee() {
  <path fill="#f3e9d6" d="M2 44h96v56H2z"/>
  <path fill="#fff8ea" d="M0 46Q18 28 26 0Q50 16 74 0Q82 28 100 46z"/>
  <path fill="#8c62d9" d="M14 46L26 0L30 46zM70 46L74 0L86 46zM43 46l3 -38h8l3 38zM0 46h100v6H0z"/>
  <path fill="#f2a93b" d="M36 100Q46 82 50 58Q54 82 64 100z"/>
}

view Wheel() {
  <ellipse class="truss" cx="50" cy="44" rx="46" ry="42"/>
  for spoke in 0..12 {
    angle = F64(spoke * 30).to_radians()
    (x, y) = (50.0 + 46.0 * angle.cos(), 44.0 + 42.0 * angle.sin())
    <path class="truss" d="M50 44L{x} {y}"/>
    <rect fill="hsl({spoke * 30} 85% 68%)" x={x - 4.0} y={y - 2.0} width="8" height="5" rx="2"/>
  }
  <path fill="#dde3ee" d="M50 41L74 100h-4L50 49L30 100h-4z"/>
}
