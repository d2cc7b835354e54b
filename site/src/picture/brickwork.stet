// The oven's wall, brick by brick, so that the middle of it can fall away.
const left_edge = 68
const right_edge = 692
const top_edge = 60
const brick_width = 48
const brick_height = 24

// `grain` is a number below 100 that stands in for chance, in a brick's color and in its fall.
data Brick { x: Int, y: Int, width: Int, grain: Int, is_loose: Bool }

fn lay_bricks() -> List<Brick> {
  var laid = List<Brick>()
  for row in 0..17 {
    for start in left_edge - row % 2 * brick_width / 2..right_edge by brick_width {
      (x, end) = (max(start, left_edge), min(start + brick_width, right_edge))
      laid.push(Brick {
        x,
        y: top_edge + row * brick_height,
        width: end - x,
        grain: (laid.size * laid.size * 31 + laid.size * 57) % 97,
        is_loose: 4 <= row <= 13 and x > left_edge and end < right_edge,
      })
    }
  }

  laid
}

const bricks = lay_bricks()

pub view Brickwork(is_open: Bool) {
  <g class="wall" class.is-open={is_open}>
    for i, brick in bricks key i {
      <rect
        class.loose={brick.is_loose}
        x={brick.x}
        y={brick.y}
        width={brick.width}
        height={brick_height}
        rx="1.5"
        fill="hsl({10 + brick.grain % 11} {44 + brick.grain % 7 * 2}% {29 + brick.grain / 9}%)"
        style.--grain="{brick.grain}"
      />
    }
  </g>
}
