// Draws lines of type. Each is given its exact width, so a reader whose fonts differ from the ones
// that were measured still gets the same page.
import ../press/printing { PrintedLine }
import ../press/words { spell }

pub view Lines(lines: [PrintedLine]) {
  for i, line in lines key i {
    font = line.look.font
    <text
      class="{font.face.family} as-{line.look.role.name}"
      class.bold={font.face.is_bold}
      class.italic={font.face.is_italic}
      class.capitals={font.is_capitals}
      x={line.x}
      y={line.y}
      font-size={line.look.size}
      style.word-spacing="{F64(line.word_spacing * line.look.size) / 1000.0}px"
      textLength={line.width}
      lengthAdjust="spacingAndGlyphs"
    >
      {spell(line.words)}
    </text>
  }
}

pub view Rule(x: Int, y: Int, width: Int, weight: Int = 2) {
  <rect class="rule" x={x} y={y} width={width} height={weight}/>
}
