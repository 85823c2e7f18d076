// Finds what keeps a board from swelling. Being tight isn't a fault by itself.
import ./layout { Parts }
import ./space { Axis, Block, Face }

// The parts that a board is tight between. `low` is on its left, its front or its bottom.
pub data Tight { low: Text, high: Text }

// Whether that face of the board lies against the other block, sharing more than an edge.
spec fn is_against(board: Block, face: Face, other: Block) -> Bool {
  opaque
  board.face(face).equals(other.face(face.opposite()).exact()) and every axis: Axis {
    axis == face.axis or board.on(axis).shares_length(other.on(axis))
  }
}

spec fn is_covered(board: Block, face: Face, parts: Parts) -> Bool {
  any _, other in parts { is_against(board, face, other.body) }
}

pub spec fn is_tight(board: Block, axis: Axis, parts: Parts) -> Bool {
  is_covered(board, axis.low, parts) and is_covered(board, axis.high, parts)
}

pub fn between(board: Block, axis: Axis, parts: Parts) -> Tight? {
  claim (result is not none) == is_tight(board, axis, parts)

  low = try first_against(board, axis.low, parts)
  Tight { low, high: try first_against(board, axis.high, parts) }
}

fn first_against(board: Block, face: Face, parts: Parts) -> Text? {
  claim (result is not none) == is_covered(board, face, parts)

  for name, other in parts {
    if lies_against(board, face, other.body) { return name }
  }

  none
}

fn lies_against(board: Block, face: Face, other: Block) -> Bool {
  claim result == is_against(board, face, other)

  board.face(face).same_as(other.face(face.opposite()))
    and Axis.all.all(axis => axis == face.axis or board.on(axis).overlaps(other.on(axis)))
}
