// The stages of a build, and what each one may know of the budget.
import parallel
import ./budget { Bid, Precision }
import ./bundles { Bundle }
import ./format
import ./geometry { Ray }
import ./grouping
import ./hierarchy { Hierarchy, parts_held }
import ./model { Model }
import ./numbers
import ./packed { Packed }
import ./packing
import ./probe { Probe }
import ./rounding
import ./span { Bits }
import ./waste

// The budget is charged this much for the Tree itself, apart from its list of bytes and its edits.
pub const header_size = 168

// It covers the real tree's header and padding.
const plain_header_size = 215

// This is `citybox.budget_for`.
pub fn plain_size(part_count: Size, bits: Bits) -> Size {
  claim result
    >= plain_header_size + part_count.ceil_div(8) * (numbers.width_for(part_count) + 6 * bits)

  leaves = part_count.ceil_div(8)
  var branches = 0, level = leaves
  while level > 1 {
    level = level.ceil_div(8)
    branches += level
  }

  heads = leaves * numbers.width_for(part_count) + branches * 8
  plain_header_size + heads + (leaves + branches) * 6 * bits
}

// The budget that a tree needs before it has any bits.
pub spec fn bare_budget(groups: Hierarchy) -> Int {
  header_size + packing.bare_bytes(groups.branches) + packed.padding
}

// Returns a compact hierarchy, or a full one if that wouldn't fit the least budget.
pub fn grouped(model: Model, take bundle_lists: List<List<Bundle>>) -> Hierarchy {
  proved require bundles.parts_in_all(bundle_lists) == range_list(0, model.parts.size)

  claim result.has_each_part_once(model.parts.size)

  // So the least budget is enough for any parts.
  claim bare_budget(result) <= plain_size(model.parts.size, 1)

  compact = grouping.group(model, bundle_lists, :compact)
  if header_size + packing.bare_size(compact) <= plain_size(model.parts.size, 1) { return compact }

  grouping.group(model, bundles.of(model.parts) else panic("the parts were checked"), :full)
}

pub fn packed_within(
  groups: Hierarchy,
  model: Model,
  sight_lines: [Ray],
  budget_bytes: Int,
) -> Packed {
  proved require bare_budget(groups) <= budget_bytes

  claim header_size + result.bytes.size <= budget_bytes and result.part_count == model.parts.size
  claim is_permutation(rounding.parts_in(format.entries(result)), parts_held(groups.branches))
  claim rounding.cover_their_parts(format.entries(result), model)
  claim rounding.are_nested(groups, model)

  precisions = precisions_for(groups, model, sight_lines, budget_bytes)
  proof rounding.every_leaf_is_reached(groups, model, precisions)
  proof rounding.boxes_cover_parts(groups, model, precisions)
  packing.pack(groups, model, precisions)
}

fn precisions_for(
  groups: Hierarchy,
  model: Model,
  sight_lines: [Ray],
  budget_bytes: Int,
) -> List<Precision> {
  proved require bare_budget(groups) <= budget_bytes

  spare = budget_bytes - header_size - packing.bare_size(groups)
  budget.allocate(bids_for(groups, model, sight_lines), groups.counts, spare)
}

fn bids_for(groups: Hierarchy, model: Model, sight_lines: [Ray]) -> List<Bid> {
  waste.estimate(groups, model, parallel.map(sight_lines, ray => Probe(ray, model.grid)))
}

// For the same parts and sight lines, a larger budget never takes a bit from any node.
pub proof fn larger_budget_keeps_every_bit(
  groups: Hierarchy,
  model: Model,
  sight_lines: [Ray],
  small: Int,
  large: Int,
) {
  require bare_budget(groups) <= small <= large

  claim if precisions_for(groups, model, sight_lines, small) returns coarse {
    if precisions_for(groups, model, sight_lines, large) returns fine {
      budget.is_as_fine(fine, coarse)
    }
  } by {
    spec fixed = header_size + packing.bare_size(groups)
    budget.more_bytes_keep_every_bit(
      bids_for(groups, model, sight_lines),
      groups.counts,
      small - fixed,
      large - fixed,
    )
  }
}

// So it never makes a part's decoded box larger.
pub proof fn larger_budget_only_shrinks(
  groups: Hierarchy,
  model: Model,
  sight_lines: [Ray],
  small: Int,
  large: Int,
) {
  require bare_budget(groups) <= small <= large, rounding.are_nested(groups, model)

  claim if packed_within(groups, model, sight_lines, small) returns loose
      and packed_within(groups, model, sight_lines, large) returns tight {
    rounding.are_as_tight(format.entries(tight), format.entries(loose))
  } by {
    coarse = precisions_for(groups, model, sight_lines, small)
    fine = precisions_for(groups, model, sight_lines, large)
    larger_budget_keeps_every_bit(groups, model, sight_lines, small, large)
    rounding.more_bits_only_shrink(groups, model, fine, coarse)
  }
}
