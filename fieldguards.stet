// Places check bytes inside records, to catch overruns from one field into the next.

pub module

import ./core/geometry { Geometry }
import ./core/spans
import ./core/tree { Tree, root }
import ./shapes { Shape }

pub type BadShape = tree.BadShape
pub type Flaw = tree.Flaw
pub type Span = spans.Span

// The record is larger than its budget before any guard has been added.
pub data OverBudget { plain_size: Int, budget: Int }

OverBudget is Shown {
  fn text(self) -> Text {
    "the record needs {@plain_size} bytes, and its budget is {@budget}"
  }
}

// Where a record's fields and guards lie.
pub type Layout {
  pub readonly size: Int,
  pub readonly alignment: Int,
  // The size that C gives the record, with no guards inserted.
  pub readonly plain_size: Int,
  // Every byte that no field uses, in order and from the record's start.
  pub readonly guards: List<Span>,
}

// Lays out a record in at most `budget` bytes.
pub fn plan(shape: Shape, budget: Int) -> Layout fails BadShape | OverBudget {
  claim if succeeds { result.size <= budget }

  checked = Tree.new(shape)
  plain = Geometry.plain(checked)
  plain_size = plain.extents[root].size
  if plain_size > budget { fail OverBudget { plain_size, budget } }

  Layout {
    size: plain_size,
    alignment: checked.nodes[root].alignment,
    plain_size,
    guards: spans.gaps(spans.used_spans(checked, plain, root), plain_size),
  }
}
