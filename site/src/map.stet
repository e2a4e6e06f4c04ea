// The picture of the land, the river and the farms. A square is 100 units wide.
import ../../share/farms { Farm }
import ../../share/grid { Side, Square, row_count, squares }
import ../../share/position { Position }
import ../../share/river { River }

// `previous` is the position one move earlier. The picture shows what that move changed.
pub view MapPicture(position: Position, previous: Position? = none, is_thumbnail: Bool = false) {
  live course = river_path(position.river)

  <svg class="map" viewBox="-70 -20 540 540" aria-hidden="true">
    <rect class="land east" x="-70" y="-20" width="540" height="540"/>
    <path class="land west" d="{@course} H-80 V-40 Z"/>
    for square in squares key square {
      <Plot square={square} is_marsh={position.river.is_marsh(square)}/>
    }
    <Woods/>
    if not is_thumbnail { <Coordinates/> }
    if previous is some(earlier) and earlier.river != position.river {
      <path class="old-bed" d={river_path(earlier.river)}/>
    }
    <path class="shore" d={@course}/>
    <path class="water" d={@course}/>
    if not is_thumbnail {
      <g key={position.turn}>
        <path class="current" d={@course}/>
        <path class="current slow" d={@course}/>
      </g>
    }
    for farm in position.farms key farm.square { <Farmstead farm={farm} river={position.river}/> }
    if previous is some(earlier) {
      for farm in earlier.farms if not position.farms.has(farm) key farm.square {
        <Wreck farm={farm}/>
      }
    }
  </svg>
}

const bend_radius = 44

// Every river gets the same commands, even where it runs straight, so that the browser can animate
// from one to the next.
fn river_path(river: River) -> Text {
  var path = "M{river.courses[0] * 100} -40"
  for row in 1..row_count {
    (from, to, y) = (river.courses[row - 1] * 100, river.courses[row] * 100, row * 100)
    reach = (to - from) / 100 * bend_radius
    path.add(" L{from} {y - bend_radius} Q{from} {y} {from + reach} {y}")
    path.add(" L{to - reach} {y} Q{to} {y} {to} {y + bend_radius}")
  }

  "{path} V540"
}

fn place(square: Square) -> Text { "translate({square.column * 100} {square.row * 100})" }

// The trees stand between the rows, clear of the arrows.
view Woods() {
  for line in 1..row_count {
    for x in [-55, -33, 433, 455] {
      <g class="tree" transform="translate({x} {line * 100 + (x + line * 7).floor_mod(11) - 3})">
        <path d="M0 -17l7 12h-3l6 10h-8v5h-4v-5h-8l6-10h-3z"/>
      </g>
    }
  }
}

view Coordinates() {
  for square in squares key square {
    name = square.name()
    if square.row == 0 {
      <text x={square.column * 100 + 50} y="-4">{name[..1]}</text>
    }
    if square.column == 0 {
      <text x="-42" y={square.row * 100 + 55}>{name[1..]}</text>
      <text x="442" y={square.row * 100 + 55}>{name[1..]}</text>
    }
  }
}

view Plot(square: Square, is_marsh: Bool) {
  <g class="plot" class.marsh={is_marsh} transform={place(square)}>
    <rect x="3" y="3" width="94" height="94" rx="12"/>
    if is_marsh {
      <path class="pools" d="M27 72q6-5 12 0t12 0t12 0t12 0M36 81q5-4 10 0t10 0t10 0"/>
      <path class="reeds" d="M38 64V40M38 64l-8-14M38 64l7-15M62 62V36M62 62l-7-14M62 62l8-16"/>
      <path class="bulrushes" d="M38 42v-7M62 38v-7"/>
    }
  </g>
}

// The three coins under a farm have the colors of the countries that they're paid to.
view Farmstead(farm: Farm, river: River) {
  <g class="farm" transform={place(farm.square)}>
    <g class="rising {farm.builder.name}"><Building side={farm.builder}/></g>
    for i in 0..3 {
      payee = if i < farm.pay(river, :west) { Side.west } else { Side.east }
      <circle class="coin {payee.name}" cx={37 + i * 13} cy="77" r="5"/>
    }
  </g>
}

view Wreck(farm: Farm) {
  <g class="wreck" transform={place(farm.square)}>
    <g class="sinking {farm.builder.name}"><Building side={farm.builder}/></g>
  </g>
}

// Westmark builds barns and Eastmere windmills, so that color isn't the only way to tell them
// apart.
view Building(side: Side) {
  <ellipse class="shadow" cx="50" cy="66" rx="27" ry="4.5"/>
  if side is :west {
    <path class="painted" d="M30 66V44l7-14 13-7 13 7 7 14v22z"/>
    <path class="roof" d="M27 46l9-18 14-7 14 7 9 18"/>
    <path class="trim" d="M41 66V48h18v18zM41 48l18 18M59 48L41 66M47 34h6v6h-6z"/>
  } else {
    <path class="painted" d="M36 66l5-28q9-12 18 0l5 28z"/>
    <path class="trim" d="M46 66v-7q4-6 8 0v7z"/>
    <path
      class="sails"
      d="M50 37L32 19l-5 6 14 11zM50 37l18-18-6-5-11 14zM50 37l18 18 5-6-14-11zM50 37L32 55l6 5 11-14z"
    />
    <circle class="roof" cx="50" cy="37" r="1.5"/>
  }
}

// A country's building by itself, as its badge.
pub view Emblem(side: Side) {
  <svg class="emblem {side.name}" viewBox="17 10 66 66" aria-hidden="true">
    <Building side={side}/>
  </svg>
}
