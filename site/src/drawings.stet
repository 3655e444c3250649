// An isometric drawing of each kind of product, built from boards as the real one is.
import ../../src/model/catalog { Drawing }

// A board's corner and its size, in centimeters. x runs down to the right, y down to the left, and
// z straight up.
data Board { x: Int, y: Int, z: Int, long: Int, deep: Int, high: Int }

fn Board.new(at: (Int, Int, Int), size: (Int, Int, Int)) -> Board {
  Board { x: at.0, y: at.1, z: at.2, long: size.0, deep: size.1, high: size.2 }
}

pub table label(drawing: Drawing) -> Str {
  :stool      => "Stool"
  :box        => "Box"
  :shelf      => "Shelf"
  :bench      => "Bench"
  :board      => "Board"
  :frame      => "Frame"
  :tote       => "Tote"
  :side_table => "Table"
}

// A board is painted over those before it, so each list goes from the back to the front.
fn boards(drawing: Drawing) -> List<Board> {
  match drawing {
    :stool => on_four_legs(width: 28, height: 40, rails_at: 12)
    :side_table => on_four_legs(width: 46, height: 44, rails_at: 36)
    :box => tray(height: 18, has_handle: false)
    :tote => tray(height: 11, has_handle: true)
    :shelf => [
      Board((0, 0, 0), (2, 14, 48)),
      Board((2, 0, 4), (44, 14, 2)),
      Board((2, 0, 23), (44, 14, 2)),
      Board((2, 0, 42), (44, 14, 2)),
      Board((46, 0, 0), (2, 14, 48)),
    ]
    :bench => [
      Board((6, 1, 0), (3, 16, 26)),
      Board((9, 8, 6), (38, 3, 5)),
      Board((47, 1, 0), (3, 16, 26)),
      Board((50, 8, 6), (4, 3, 5)),
      Board((0, 0, 26), (56, 18, 3)),
    ]
    :board => [
      Board((0, 0, 0), (36, 8, 3)),
      Board((0, 8, 0), (50, 8, 3)),
      Board((0, 16, 0), (36, 8, 3)),
    ]
    :frame => [
      Board((4, 0, 4), (24, 1, 32)),
      Board((0, 0, 0), (32, 3, 4)),
      Board((0, 0, 4), (4, 3, 32)),
      Board((28, 0, 4), (4, 3, 32)),
      Board((0, 0, 36), (32, 3, 4)),
    ]
  }
}

fn on_four_legs(width: Int, height: Int, rails_at: Int) -> List<Board> {
  (far, span) = (width - 4, width - 8)
  leg = (4, 4, height)
  [
    Board((0, 0, 0), leg),
    Board((4, 1, rails_at), (span, 2, 3)),
    Board((1, 4, rails_at), (2, span, 3)),
    Board((far, 0, 0), leg),
    Board((0, far, 0), leg),
    Board((far + 1, 4, rails_at), (2, span, 3)),
    Board((4, far + 1, rails_at), (span, 2, 3)),
    Board((far, far, 0), leg),
    Board((-2, -2, height), (width + 4, width + 4, 3)),
  ]
}

fn tray(height: Int, has_handle: Bool) -> List<Board> {
  var parts: List<Board> = [
    Board((0, 0, 0), (42, 24, 2)),
    Board((0, 0, 0), (42, 2, height)),
    Board((0, 2, 0), (2, 20, height)),
    Board((40, 2, 0), (2, 20, height)),
    Board((0, 22, 0), (42, 2, height)),
  ]

  if has_handle {
    parts.push(Board((0, 9, height), (2, 6, 18)))
    parts.push(Board((2, 11, height + 13), (38, 2, 3)))
    parts.push(Board((40, 9, height), (2, 6, 18)))
  }

  parts
}

// Where a point in space is drawn. 7 to 4 is close to the 30 degrees of an isometric view.
fn project(x: Int, y: Int, z: Int) -> (Int, Int) { ((x - y) * 7, (x + y) * 4 - z * 8) }

// The three faces that show, which are the top, the left and the right, as their corners.
fn Board.faces(self) -> List<List<(Int, Int)>> {
  (x, y, z) = (@x + @long, @y + @deep, @z + @high)
  [
    [project(@x, @y, z), project(x, @y, z), project(x, y, z), project(@x, y, z)],
    [project(@x, y, z), project(x, y, z), project(x, y, @z), project(@x, y, @z)],
    [project(x, @y, z), project(x, y, z), project(x, y, @z), project(x, @y, @z)],
  ]
}

fn view_box(corners: [(Int, Int)]) -> Text {
  (across, down) = (corners.map(it => it.0), corners.map(it => it.1))
  (left, top) = ((across.min() else 0) - 4, (down.min() else 0) - 4)
  "{left} {top} {(across.max() else 0) + 4 - left} {(down.max() else 0) + 4 - top}"
}

// It's only decoration, since the product's name is always beside it.
pub view Picture(drawing: Drawing) {
  live faces = boards(drawing).flat_map(board => board.faces())

  <div class="picture wood-{drawing.name}" aria-hidden="true">
    <svg viewBox={view_box(@faces.flat_map(face => copy face))}>
      for i, face in @faces key i {
        <polygon class="face-{i % 3}" points={face.map(it => "{it.0},{it.1}").join(" ")}/>
      }
    </svg>
  </div>
}
