// Reads back what a picture shows, by working out which of its shapes cover each point. It knows
// just the SVG that picture.stet needs, and takes a text to be a solid block.
pub data Spot { x: F64, y: F64 }
pub data Area { left: F64, top: F64, width: F64, height: F64 }

type Form =
  | block(Area)
  | hatching(Area, F64)   // with the side of its tile
  | ring(Spot, F64, F64)  // from one radius to another
  | stroke(Spot, Spot, F64)

data Shape { form: Form, colour: Text }

// Within a layer, a later shape covers an earlier one.
data Layer { opacity: F64, shapes: List<Shape> = [] }

pub type Canvas { layers: List<Layer> = [], pub readonly texts: Map<Text, Spot> = Map() }

// The colour that `share` knows the hatching by.
pub const hatch = "url(#hatch)"

fn attribute(tag: Str, name: Str) -> Text? { copy (try tag.cut_text(" {name}='").1).cut('\'').0 }
fn number(text: Str) -> F64 { text.to_float() else panic("it isn't a number") }
fn measure(tag: Str, name: Str) -> F64 { number(attribute(tag, name) else "0") }

fn spot(pair: Str, origin: Spot) -> Spot {
  [x, y] = pair.replace(",", " ").words().map(number) else panic("it isn't a point")
  Spot { x: origin.x + x, y: origin.y + y }
}

pub fn Canvas.new(svg: Str) -> Canvas {
  source = svg.replace("\"", "'")
  tile = measure(source.cut_text("<pattern").1 else "", "width")
  var canvas = Canvas {}, origin = Spot { x: 0.0, y: 0.0 }, is_in_group = false
  for tag in (source.cut_text("<g").1 else "").split('<') {
    if attribute(tag, "transform") is some(move) {
      origin = spot(move.trim_prefix("translate(").trim_suffix(")"), Spot { x: 0.0, y: 0.0 })
    }

    if tag.starts_with("/g") { is_in_group = false }
    if attribute(tag, "opacity") is some(opacity) {
      canvas.layers.push(Layer { opacity: number(opacity) })
      is_in_group = tag.starts_with("g ")
    } else if not is_in_group {
      canvas.layers.push(Layer { opacity: if tag.contains(hatch) { 7.0 / 15.0 } else { 1.0 } })
    }

    canvas.add(tag, origin, tile)
  }

  canvas
}

fn Canvas.add(edit self, tag: Str, origin: Spot, tile: F64) {
  (fill, pen) = (attribute(tag, "fill") else "black", attribute(tag, "stroke") else "none")
  half = number(attribute(tag, "stroke-width") else "1") / 2.0
  (x, y) = (origin.x + measure(tag, "x"), origin.y + measure(tag, "y"))
  match tag.cut(' ').0 {
    "path" => for run in (attribute(tag, "d") else "").split('M').filter(it => it.contains("v")) {
      [left, top, width, height, _] = run.split_in(ascii_set(" hvz"))
          .list()
          .first_items(5)
          .map(number)
        else panic("it isn't a rectangle")
      area = Area { left: origin.x + left, top: origin.y + top, width, height }
      @paint(if fill == hatch { :hatching(area, tile) } else { :block(area) }, fill)
    }
    "circle" => {
      centre = Spot { x: origin.x + measure(tag, "cx"), y: origin.y + measure(tag, "cy") }
      radius = measure(tag, "r")
      @paint(:ring(centre, 0.0, radius), fill)
      @paint(:ring(centre, radius - half, radius + half), pen)
    }
    "polyline" | "polygon" => {
      if fill != "none" { panic("it can only read an outline") }
      var points = (attribute(tag, "points") else "").words().map(pair => spot(pair, origin))
      if tag.starts_with("polygon") { points.push(points[0]) }
      for at in 1..points.size { @paint(:stroke(points[at - 1], points[at], half), pen) }
    }
    "text" => {
      text = tag.cut('>').1 else ""
      @paint(
        :block(Area { left: x, top: y - 10.0, width: 7.0 * F64(text.size), height: 13.0 }),
        fill,
      )
      @texts[text] = Spot { x, y }
    }
    else => {}
  }
}

fn Canvas.paint(edit self, form: Form, colour: Str) {
  if colour != "none" {
    @layers[@layers.size - 1].shapes.push(Shape { form, colour })
  }
}

fn Area.has(self, at: Spot) -> Bool {
  @left <= at.x < @left + @width and @top <= at.y < @top + @height
}

fn distance(a: Spot, b: Spot) -> F64 { ((a.x - b.x).powi(2) + (a.y - b.y).powi(2)).sqrt() }

// Where the map's north-west corner is, which the hatching's tiles start from.
const margin = 24.0

fn Form.covers(self, at: Spot) -> Bool {
  match self {
    :block(area) => area.has(at)
    :hatching(area, tile) => {
      tiles = (at.x + at.y - 2.0 * margin) / tile
      area.has(at) and (tiles - tiles.round()).abs() * tile <= 0.7
    }
    :ring(centre, inner, outer) => inner <= distance(at, centre) <= outer
    :stroke(a, b, half) => {
      (across, down) = (b.x - a.x, b.y - a.y)
      along =
        (((at.x - a.x) * across + (at.y - a.y) * down) / distance(a, b).powi(2)).clamp(0.0, 1.0)
      distance(at, Spot { x: a.x + along * across, y: a.y + along * down }) <= half
    }
  }
}

// How much of what's seen in the area is this colour, from 0 to 1. It looks at 23 by 23 points.
pub fn Canvas.share(self, colour: Str, area: Area) -> F64 {
  layers = @layers.filter(layer => not layer.shapes.is_empty())
  var total = 0.0
  for step in 0..23 * 23 {
    at = Spot {
      x: area.left + area.width * (F64(step % 23) + 0.5) / 23.0,
      y: area.top + area.height * (F64(step / 23) + 0.5) / 23.0,
    }

    var seen = 0.0
    for layer in layers {
      top = layer.shapes.last_where(shape => shape.form.covers(at)) else continue
      seen = seen * (1.0 - layer.opacity) + if top.colour == colour { layer.opacity } else { 0.0 }
    }

    total += seen
  }

  total / (23.0 * 23.0)
}

// The area of a cell, on a map whose cells have sides of `scale` pixels.
pub fn cell(x: Int, y: Int, scale: Int) -> Area {
  side = F64(scale)
  Area { left: margin + F64(x) * side, top: margin + F64(y) * side, width: side, height: side }
}

// The area that a station's marker may take, in the middle of its cell.
pub fn around(x: Int, y: Int, scale: Int) -> Area {
  (left, top) = (F64(x * scale + scale / 2 - 11), F64(y * scale + scale / 2 - 11))
  Area { left: margin + left, top: margin + top, width: 22.0, height: 22.0 }
}
