// Draws the rectangles of a page: a story's pieces, the greetings and the fillers.
import icons { Icon }
import ../press/boxes { border_top }
import ../press/edition { PrintedGreeting }
import ../press/fillers { Filler }
import ../press/frame { Area, Frame, gutter }
import ../press/grid { Rect }
import ../press/paper { Emblem, Engraving, Era }
import ../press/piece { Piece }
import ./ink { Lines, Rule }
import ./ornaments { Ornament }

pub view StoryPiece(piece: Piece, frame: Frame, picture: Url?) {
  (rect, notch, area) = (piece.block.rect, piece.block.notch, piece.area)
  left_depth = if notch.span > 0 { notch.top * frame.leading() } else { area.height }

  if rect.top > 0 {
    <Rule x={0} y={frame.leading() / 4} width={area.width} weight={3}/>
  }
  <Divider rect={rect} height={left_depth} frame={frame}/>
  if piece.picture is some(place) { <Illustration place={place} address={picture}/> }
  for column in 1..rect.span {
    top = piece.column_tops[column - 1]
    bottom = if column < notch.span { left_depth } else { area.height }
    <rect
      class="column-rule"
      x={frame.left_of(column) - gutter / 2}
      y={top}
      width="1"
      height={bottom - top}
    />
  }
  <Lines lines={piece.lines}/>
  <Lines lines={piece.notices}/>
}

// A tall photo is cropped from the bottom, since faces are usually near the top.
view Illustration(place: Area, address: Url?, is_whole: Bool = false) {
  <g transform="translate({place.x} {place.y})">
    <image
      href={address}
      width={place.width}
      height={place.height}
      preserveAspectRatio={if is_whole { "xMidYMid meet" } else { "xMidYMin slice" }}
    />
    <rect class="border" width={place.width} height={place.height}/>
  </g>
}

// The upright rule between a block and whatever is to its left.
view Divider(rect: Rect, height: Int, frame: Frame) {
  top = if rect.top == 0 { frame.leading() / 4 } else { 0 }

  if rect.column > 0 {
    <rect class="rule" x={-gutter / 2 - 1} y={top} width="2" height={height - top}/>
  }
}

pub view FillerBox(filler: Filler, frame: Frame, era: Era, pattern: Int) {
  (area, top) = (filler.area, border_top(frame))

  <g class="filler" transform="translate({area.x} {area.y})">
    <Divider rect={filler.slot.rect} height={area.height} frame={frame}/>
    if filler.slot.kind == :ornament {
      <Ornament era={era} top={top} width={area.width} height={area.height - top}/>
    } else if filler.slot.kind == :strip {
      <Rule x={0} y={4} width={area.width}/>
    } else {
      <Border y={top} width={area.width} height={area.height - top} pattern={pattern}/>
    }
    if filler.slot.kind == :guest_book {
      <WritingLines width={area.width} height={area.height} frame={frame}/>
    }
    if filler.emblem is some((emblem, place)) { <EmblemAt emblem={emblem} place={place}/> }
    <Lines lines={filler.lines}/>
  </g>
}

pub view GreetingBox(printed: PrintedGreeting, frame: Frame, photo: Url?) {
  (greeting, area, top) = (printed.greeting, printed.area, border_top(frame))

  <g class="greeting greeting-{greeting.id}" transform="translate({area.x} {area.y})">
    <Divider rect={printed.seat.rect} height={area.height} frame={frame}/>
    <rect class="mount" x="3" y={top + 3} width={area.width - 6} height={area.height - top - 6}/>
    <rect
      class="inlay"
      x="10"
      y={top + 10}
      width={area.width - 20}
      height={area.height - top - 20}
    />
    if printed.contents.picture is some(place) {
      if greeting.emblem() is some(emblem) {
        <EmblemAt emblem={emblem} place={place}/>
      } else {
        <Illustration place={place} address={photo} is_whole={true}/>
      }
    }
    <Lines lines={printed.contents.lines}/>
  </g>
}

view EmblemAt(emblem: Emblem, place: Area) {
  <g class="emblem" transform="translate({place.x} {place.y}) scale({F64(place.width) / 24.0})">
    <Icon name={drawing(emblem)}/>
  </g>
}

view Border(y: Int, width: Int, height: Int, pattern: Int) {
  <rect class="border pattern-{pattern}" x="3" y={y + 3} width={width - 6} height={height - 6}/>
  if pattern < 2 {
    <rect class="border" x="11" y={y + 11} width={width - 22} height={height - 22}/>
  }
}

// These are a centimeter apart, which suits handwriting.
view WritingLines(width: Int, height: Int, frame: Frame) {
  for y in 6 * frame.leading() + 60..height - 50 by 100 {
    <line class="writing-line" x1="60" x2={width - 60} y1={y} y2={y}/>
  }
}

pub fn engraving_address(engraving: Engraving) -> Url { "/drawings/{engraving.name}.svg" }

pub table drawing(emblem: Emblem) -> icons.Drawing {
  :sun        => icons.sun
  :cloud      => icons.cloud_sun
  :rain       => icons.cloud_rain
  :wind       => icons.wind
  :snow       => icons.snowflake
  :teapot     => icons.coffee
  :armchair   => icons.armchair
  :spectacles => icons.glasses
  :scissors   => icons.scissors
  :clock      => icons.alarm_clock
  :cake       => icons.cake
  :umbrella   => icons.umbrella
  :bicycle    => icons.bike
  :key        => icons.key_round
  :music      => icons.music
  :camera     => icons.camera
  :flower     => icons.flower_2
  :dog        => icons.dog
  :ship       => icons.sailboat
  :radio      => icons.radio_tower
  :car        => icons.car
  :phone      => icons.phone
  :book       => icons.book_open
}
