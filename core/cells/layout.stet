// Where each stretch lies in the row. Edge i is the face at which stretch i begins, and join i is
// at the edge where it ends.

part of cells

// The cells of one stretch.
pub data Span { first: Size, size: Size } where size > 0

pub fn Cells.span(self, stretch: Int) -> Span {
  require 0 <= stretch < @edges.size - 1

  Span { first: @edges[stretch], size: @edges[stretch + 1] - @edges[stretch] }
}

pub fn join_count(stretch_count: Size, is_ring: Bool) -> Int {
  if is_ring and stretch_count > 1 { stretch_count } else { stretch_count - 1 }
}

// Whether these edges divide `size` cells into one or more stretches, each of which has a cell.
pub spec fn divide(edges: [Size], size: Int) -> Bool {
  edges.size >= 2
    and edges[0] == 0
    and edges[edges.size - 1] == size
    and every later in 0..edges.size {
      every at in 0..later { edges[at] < edges[later] }
    }
}

// Whether the row goes with this kind of boundary and this many joins.
pub spec fn Cells.takes(self, is_ring: Bool, joins: Int) -> Bool {
  @is_ring == is_ring and @counts.size == joins
}

pub spec fn Cells.has(self, span: Span) -> Bool { span.first + span.size <= @amounts.size }
