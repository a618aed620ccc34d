// Codes the boxes of one node's children, as the head and offsets that packed.stet describes.
import ./budget { Precision, offsets_size }
import ./fields { same_bytes }
import ./format
import ./geometry { Axis, per_axis }
import ./grid { GridBox }
import ./numbers { Form }
import ./packed { Node, head_size }
import ./pairs { Pairs, field_size, pairs_size }
import ./row { ChildCount, Lane, Row, fan_out }
import ./span { Ruler }

pub type Rulers { along: [Ruler; 3], pub readonly precision: Precision }
  claim every axis in 0..3 { @along[axis] == Ruler(@along[axis].parent, @precision[axis]) }

pub inline fn Rulers.new(parent: GridBox, precision: Precision) -> Rulers {
  claim result.parent() == parent and result.precision == precision

  Rulers { along: per_axis(axis => Ruler(parent.spans[axis], precision[axis])), precision }
}

pub spec fn Rulers.parent(self) -> GridBox {
  GridBox { spans: [@along[0].parent, @along[1].parent, @along[2].parent] }
}

pub inline fn Rulers.round_trip(self, child: GridBox) -> GridBox {
  claim @parent().contains(child) and result == rounded(@parent(), @precision, child)

  GridBox { spans: per_axis(axis => @along[axis].round_trip(child.spans[axis])) }
}

// What a child decodes to. A build never has one that's outside its parent.
pub spec fn rounded(parent: GridBox, precision: Precision, child: GridBox) -> GridBox {
  claim result.contains(child) and if parent.contains(child) { parent.contains(result) }

  if not parent.contains(child) { return child }
  GridBox {
    spans: [
      Ruler(parent.spans[0], precision[0]).round_trip(child.spans[0]),
      Ruler(parent.spans[1], precision[1]).round_trip(child.spans[1]),
      Ruler(parent.spans[2], precision[2]).round_trip(child.spans[2]),
    ],
  }
}

// Writes a node's head and offsets, and returns their size.
pub inline fn Rulers.write(
  self,
  boxes: Row,
  count: ChildCount,
  form: Form,
  edit out: [u8],
) -> Size {
  proved require boxes.is_within(@parent())

  claim result == head_size + offsets_size(count, @precision) and result <= out.size
  claim @has_fields(out, 0, boxes.list(count), form, 3)

  // Each word that's stored here runs on into the next field, so this has room to spare.
  var scratch = [u8(0); 128]
  head = @head(form)
  scratch.store_le32(0, head)
  proof @head_is_read(scratch, form)

  var at = head_size
  for axis in 0..3 {
    invariant at == field_start(count, @precision, axis)
    invariant @has_fields(scratch, 0, boxes.list(count), form, axis)

    spec before = scratch[..]
    bits = Int(@precision[axis])
    @offsets(boxes, axis).write(edit scratch, at, bits)
    proof @fields_stay(before, 0, scratch, 0, boxes.list(count), form, axis)
    prove @has_offsets(scratch, 0, boxes.list(count), axis)
    at += pairs_size(count, bits)
  }

  out[..at].copy_from(scratch[..at])
  proof @fields_stay(scratch, 0, out, 0, boxes.list(count), form, 3)
  at
}

inline fn Rulers.head(self, form: Form) -> u32 {
  var head = Int(form) << 27
  for axis in 0..3 {
    head |= (@along[axis].shift << (5 * axis)) | (Int(@precision[axis]) << (15 + 4 * axis))
  }

  u32(head)
}

inline fn Rulers.offsets(self, boxes: Row, axis: Axis) -> Pairs {
  proved require boxes.is_within(@parent())

  claim every lane in 0..fan_out {
    result.low[lane] == @along[axis].offset(boxes.low[axis][lane])
      and result.high[lane] == @along[axis].offset(boxes.high[axis][lane])
  }

  claim every lane in 0..fan_out {
    0 <= result.low[lane] < 1 << @precision[axis] and 0 <= result.high[lane] < 1 << @precision[axis]
  }

  ruler = @along[axis]
  var low = [i32(0); fan_out], high = [i32(0); fan_out]
  for lane in 0..fan_out {
    (low[lane], high[lane]) =
      (ruler.offset(boxes.low[axis][lane]), ruler.offset(boxes.high[axis][lane]))
  }

  prove every lane in 0..fan_out {
    0 <= low[lane] < 1 << @precision[axis] and 0 <= high[lane] < 1 << @precision[axis]
  } by {
    span.offsets_fit(ruler.parent, boxes.box(lane).spans[axis], @precision[axis])
  }

  Pairs { low, high }
}

// How far into a node the offsets along an axis start. After the last axis comes its tail.
spec fn field_start(count: Int, precision: Precision, axis: Int) -> Int {
  head_size
    + (if axis > 0 { field_size(count, precision[0]) } else { 0 })
    + (if axis > 1 { field_size(count, precision[1]) } else { 0 })
    + (if axis > 2 { field_size(count, precision[2]) } else { 0 })
}

spec fn Rulers.has_head(self, bytes: [u8], at: Int, form: Form) -> Bool {
  format.form_at(bytes, at) == form and every axis in 0..3 {
    format.shift_at(bytes, at, axis) == @along[axis].shift
      and format.bits_at(bytes, at, axis) == @precision[axis]
  }
}

spec fn Rulers.has_offsets(self, bytes: [u8], at: Int, boxes: [GridBox], axis: Axis) -> Bool {
  start = at + field_start(boxes.size, @precision, axis)
  every lane, box in boxes {
    pairs.low_in(bytes, start, @precision[axis], lane) == @along[axis].offset(box.spans[axis].low)
      and pairs.high_in(bytes, start, @precision[axis], lane)
        == @along[axis].offset(box.spans[axis].high)
  }
}

// The bytes from `at` on have a node's head, and its offsets along the axes before `end`.
pub spec fn Rulers.has_fields(
  self,
  bytes: [u8],
  at: Int,
  boxes: [GridBox],
  form: Form,
  end: Int,
) -> Bool {
  opaque

  boxes.size <= fan_out
    and boxes.all(box => @parent().contains(box))
    and @has_head(bytes, at, form)
    and every axis in 0..min(end, 3) { @has_offsets(bytes, at, boxes, axis) }
}

proof fn Rulers.head_is_read(self, bytes: [u8], form: Form) {
  require bytes.size >= head_size, bytes.load_le32(0) == @head(form)

  claim @has_head(bytes, 0, form)
}

// A node's fields are wherever its bytes are.
pub proof fn Rulers.fields_stay(
  self,
  was: [u8],
  from: Int,
  now: [u8],
  to: Int,
  boxes: [GridBox],
  form: Form,
  end: Int,
) {
  require @has_fields(was, from, boxes, form, end)
  require same_bytes(was, from, now, to, field_start(boxes.size, @precision, end))

  claim @has_fields(now, to, boxes, form, end)

  size = field_start(boxes.size, @precision, end)
  fields.same_number(was, from, now, to, size, 27, 5)
  prove every axis in 0..3 {
    format.shift_at(now, to, axis) == @along[axis].shift
      and format.bits_at(now, to, axis) == @precision[axis]
  } by {
    fields.same_number(was, from, now, to, size, 5 * axis, 5)
    fields.same_number(was, from, now, to, size, 15 + 4 * axis, 4)
  }

  prove every axis in 0..min(end, 3) { @has_offsets(now, to, boxes, axis) } by {
    start = field_start(boxes.size, @precision, axis)
    pairs.stay_at(was, from + start, now, to + start, @precision[axis], boxes.size)
  }
}

// Reading the bytes that were written for a child gives just what its round trip does.
pub proof fn Rulers.reads_back(
  self,
  bytes: [u8],
  node: Node,
  boxes: [GridBox],
  form: Form,
  lane: Lane,
) {
  require @has_fields(bytes, node.at, boxes, form, 3), lane < node.count, boxes.size == node.count
  require node.corner == @parent().corner()

  claim format.box_at(bytes, node, lane, @parent()) == rounded(@parent(), @precision, boxes[lane])
  claim format.child_of(bytes, node, lane).corner
    == rounded(@parent(), @precision, boxes[lane]).corner()
  claim format.form_at(bytes, node.at) == form
  claim format.tail_at(bytes, node) == node.at + head_size + offsets_size(node.count, @precision)

  prove every axis in 0..3 {
    format.span_at(bytes, node, axis, lane, @along[axis].parent)
      == @along[axis].round_trip(boxes[lane].spans[axis])
  } by {
    prove format.offsets_at(bytes, node, axis)
      == node.at + field_start(node.count, @precision, axis)
    (ruler, child) = (@along[axis], boxes[lane].spans[axis])
    prove format.low_at(bytes, node, axis, lane)
      == span.step_start(node.corner[axis], ruler.shift, ruler.offset(child.low))
    prove format.high_at(bytes, node, axis, lane)
      == span.step_end(node.corner[axis], ruler.shift, ruler.offset(child.high))
    span.steps_are_cells(ruler, child)
  }
}
