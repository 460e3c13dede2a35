// Draws the wordless ornament for a hole of any size. A shallow one gets a rule with a flourish in
// it, and any other gets a panel of the period's pattern round a medallion.
import ../press/paper { Era }
import ./ink { Rule }

// Each period's figure is one petal, repeated round a center. It reaches 50 from that.
table petal_of(era: Era) -> Literal {
  :victorian => "M0 -9C-15 -22 -13 -38 0 -50C13 -38 15 -22 0 -9ZM0 -19Q-6 -30 0 -39Q6 -30 0 -19Z"
  :jazz_age  => "M0 -4L-6 -34L0 -50L6 -34ZM4 -8L11 -33L19 -35L19 -27ZM-4 -8L-11 -33L-19 -35L-19 -27Z"
  :postwar   => "M-1.2 0V-41A4.6 4.6 0 1 1 1.2 -41V0ZM3 -1.5L16 -28L0 -3Z"
  :tabloid   => "M0 -50L9 -33L7 -26L0 -39L-7 -26L-9 -33ZM0 -28L5 -17L0 0L-5 -17Z"
  :modern    => "M0 -50a25 25 0 1 0 0.1 0ZM0 -48a23 23 0 1 0 0.1 0Z"
}

table petals_in(era: Era) -> Int {
  :victorian          => 8
  :jazz_age           => 4
  :postwar or :modern => 6
  :tabloid            => 12
}

const shallowest_panel = 120
const border = 22

pub view Ornament(era: Era, top: Int, width: Int, height: Int) {
  <g class="ornament" aria-hidden="true" transform="translate(0 {top})">
    if height < shallowest_panel {
      <Flourish era={era} width={width} height={height}/>
    } else {
      <Panel era={era} width={width} height={height}/>
    }
  </g>
}

view Flourish(era: Era, width: Int, height: Int) {
  (size, y) = (min(height, 56), height / 2)
  arm = width / 2 - 2 * size

  <Rule x={0} y={y - 1} width={arm}/>
  <Rule x={width - arm} y={y - 1} width={arm}/>
  for step in -1..=1 {
    <Motif
      era={era}
      x={width / 2 + step * size * 6 / 5}
      y={y}
      size={if step == 0 { size } else { size * 2 / 3 }}
    />
  }
}

view Panel(era: Era, width: Int, height: Int) {
  radius = min(min(width, height) * 3 / 10, 300)

  <rect class="mount" x="3" y="3" width={width - 6} height={height - 6}/>
  <rect class="inlay" x="10" y="10" width={width - 20} height={height - 20}/>
  for i, spot in ground(width, height, radius) key i {
    <Motif class="ground" era={era} x={spot.0} y={spot.1} size={ground_size}/>
  }
  <circle class="ring" cx={width / 2} cy={height / 2} r={radius}/>
  <circle class="ring" cx={width / 2} cy={height / 2} r={radius * 15 / 16}/>
  <Motif era={era} x={width / 2} y={height / 2} size={radius * 8 / 5}/>
}

const ground_size = 52

// The centers of the small figures, which are set like the black squares of a chessboard. They
// reach each corner, and keep clear of the medallion.
fn ground(width: Int, height: Int, radius: Int) -> List<(Int, Int)> {
  (edge, clear) = (border + ground_size / 2, radius + ground_size * 3 / 4)
  (across, down) = (width - 2 * edge, height - 2 * edge)
  (columns, rows) = (2 * (across / 170), 2 * (down / 170))
  var spots = List<(Int, Int)>()
  for row in 0..=rows {
    for column in row % 2..=columns by 2 {
      x = if columns == 0 { width / 2 } else { edge + across * column / columns }
      y = if rows == 0 { height / 2 } else { edge + down * row / rows }
      if (x - width / 2).pow(2) + (y - height / 2).pow(2) > clear * clear { spots.push((x, y)) }
    }
  }

  spots
}

view Motif(era: Era, x: Int, y: Int, size: Int, ...g) {
  <g class="motif" transform="translate({x} {y}) scale({F64(size) / 100.0})" ...>
    for turn in 0..petals_in(era) {
      <path d={petal_of(era)} transform="rotate({360 * turn / petals_in(era)})"/>
    }
  </g>
}
