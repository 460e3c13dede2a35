// Draws the masthead of the front page, and the folio of the others.
import ../press/frame { Area }
import ../press/masthead { dateline, folio, left_ear, plate, right_ear }
import ../press/paper { Dials, Masthead }
import ./ink { Lines, Rule }

pub view FrontTop(details: Masthead, dials: Dials) {
  live top = masthead.front(details, dials)

  <g class="masthead">
    <g class="nameplate">
      <Box area={plate}/>
      <Lines lines={@top.name}/>
    </g>
    if not @top.motto.is_empty() {
      <g class="ear"><Box area={left_ear}/><Lines lines={@top.motto}/></g>
    }
    <g class="ear flash"><Box area={right_ear}/><Lines lines={@top.flash}/></g>
    <g class="dateline">
      <Box area={dateline}/>
      <Rule x={dateline.x} y={dateline.y - 2} width={dateline.width}/>
      <Lines lines={@top.dateline}/>
      <DoubleRule under={dateline}/>
    </g>
  </g>
}

pub view InsideTop(details: Masthead, dials: Dials, number: Int) {
  <g class="folio">
    <Lines lines={masthead.inside(details, dials, number)}/>
    <DoubleRule under={folio}/>
  </g>
}

view Box(area: Area) {
  <rect class="box" x={area.x} y={area.y} width={area.width} height={area.height}/>
}

view DoubleRule(under: Area) {
  <Rule x={under.x} y={under.y + under.height} width={under.width} weight={7}/>
  <Rule x={under.x} y={under.y + under.height + 11} width={under.width}/>
}
