// Reads a board from its list of pads, tracks, parts and vias. README.md has the format.
import ./board { Board, Layers, Part, Piece, Side }
import ./geometry { Point, Rect, Segment, Shape, units_per_mm }

// No number in a file is larger, so that every shape fits in the coordinate space.
const max_mm = 100_000
const max_nanometers = max_mm * 1_000_000
const units_per_nanometer = units_per_mm / 1_000_000

type Millimeters = Decimal(6)

pub data InvalidLine { line_number: Int, reason: Text }

type Mistake { reason: Text }

// The words of one line, which are read from left to right.
type Fields { words: List<Str>, used: Size = 0 }

fn Fields.has_more(self) -> Bool { @used < @words.size }

fn Fields.word(edit self, meaning: Str) -> Text {
  if not @has_more() { fail Mistake { reason: "{meaning} is missing" } }
  @used += 1
  @words[@used - 1]
}

// Reads the next word only if it's `flag`.
fn Fields.accept(edit self, flag: Str) -> Bool {
  is_next = @has_more() and @words[@used] == flag
  if is_next { @used += 1 }
  is_next
}

fn Fields.length(edit self, meaning: Str) -> geometry.Coordinate {
  word = @word(meaning)
  if Millimeters.read(word) is some(mm) and -max_nanometers <= mm.units <= max_nanometers {
    return mm.units * units_per_nanometer
  }

  range = "from -{max_mm} to {max_mm}, with at most 6 decimals"
  fail Mistake { reason: "{meaning} has to be in millimeters {range}, not {word}" }
}

// Reads a width or a diameter, and returns half of it.
fn Fields.half_size(edit self, meaning: Str) -> geometry.Radius {
  size = @length(meaning)
  if size <= 0 { fail Mistake { reason: "{meaning} has to be more than 0" } }
  size / 2
}

fn Fields.point(edit self) -> Point { Point { x: @length("x"), y: @length("y") } }

// Reads a center, a width and a height.
fn Fields.rect(edit self) -> Rect {
  center = @point()
  across = @half_size("the width")
  down = @half_size("the height")
  Rect.between(center.moved(-across, -down), center.moved(across, down))
}

fn Fields.disc(edit self) -> Shape { geometry.disc(@point(), @half_size("the diameter")) }

fn Fields.pad_shape(edit self) -> Shape {
  word = @word("the shape")
  match word {
    "round" => @disc()
    "rect" => :rect(@rect())
    "oval" => geometry.oval(@rect())
    else => fail Mistake { reason: "a pad is round, rect or oval, not {word}" }
  }
}

type Reader { board: Board = Board {}, pad_names: Set<Text> = Set() }

fn Reader.layer(self, name: Str) -> Size {
  names = @board.layer_names()
  names.find_where(known => known == name)
    else fail Mistake { reason: "there's no layer {name}, only {names.join(", ")}" }
}

fn Reader.read_inner_layers(edit self, edit fields: Fields) {
  // A new layer changes the bottom layer's number.
  if not @board.pieces.is_empty() {
    fail Mistake { reason: "inner layers have to be listed before any copper" }
  }

  loop {
    name = fields.word("the layer's name")
    if name == "through" or @board.layer_names().has(name) {
      fail Mistake { reason: "the layer name {name} is taken" }
    }

    @board.inner_layers.push(name)
    if not fields.has_more() { return }
  }
}

fn Reader.read_part(edit self, edit fields: Fields) {
  name = fields.word("the part's name")
  word = fields.word("the side")
  side = Side.from_name(word)
    else fail Mistake { reason: "a part is on the top or bottom, not {word}" }
  @board.parts.push(Part { name, side, body: fields.rect() })
}

fn Reader.read_pad(edit self, edit fields: Fields) {
  name = fields.word("the pad's name")
  if not @pad_names.add(name) { fail Mistake { reason: "there's already a pad {name}" } }
  layer = fields.word("the layer")
  layers = if layer == "through" { @board.all_layers() } else { Layers.only(@layer(layer)) }
  shape = fields.pad_shape()
  @board.pieces.push(Piece { kind: :pad(name, fields.accept("covered")), shape, layers })
}

fn Reader.read_track(edit self, edit fields: Fields) {
  layers = Layers.only(@layer(fields.word("the layer")))
  radius = fields.half_size("the width")
  var start = fields.point()
  loop {
    end = fields.point()
    @board.pieces.push(Piece {
      kind: :track,
      shape: :stroke(Segment { start, end }, radius),
      layers,
    })

    start = end
    if not fields.has_more() { return }
  }
}

fn Reader.read_via(edit self, edit fields: Fields) {
  shape = fields.disc()
  var layers = @board.all_layers()

  // A layer may be named bare too, so that's a flag only as the line's last word.
  if fields.has_more() and fields.words[fields.used..] != ["bare"] {
    from = @layer(fields.word("the first layer"))
    to = @layer(fields.word("the last layer"))
    if from == to {
      fail Mistake { reason: "a via has to join different layers" }
    }

    layers = Layers { first: min(from, to), last: max(from, to) }
  }

  @board.pieces.push(Piece { kind: :via(fields.accept("bare")), shape, layers })
}

fn Reader.read_line(edit self, line: Str) {
  // Only a # that begins a word begins a comment, since pads have names such as RESET#.
  var words = line.words().list()
  if words.find_where(word => word.starts_with("#")) is some(comment) { words.truncate(comment) }
  if words.is_empty() { return }

  var fields = Fields { words }
  keyword = fields.word("the keyword")
  match keyword {
    "inner" => @read_inner_layers(edit fields)
    "part" => @read_part(edit fields)
    "pad" => @read_pad(edit fields)
    "track" => @read_track(edit fields)
    "via" => @read_via(edit fields)
    else => fail Mistake {
      reason: "a line begins with pad, track, via, part or inner, not {keyword}",
    }
  }

  if fields.has_more() {
    fail Mistake { reason: "didn't expect {fields.words[fields.used]}" }
  }
}

pub fn parse(text: Str) -> Board {
  var reader = Reader {}
  for index, line in text.trim_prefix("\u{feff}").lines() {
    reader.read_line(line) catch mistake {
      fail InvalidLine { line_number: index + 1, reason: mistake.reason }
    }
  }

  reader.board
}
