// Chooses the loops by which a sum, a min or a max goes through a message. All of their tuning is
// here. Every way gives the same result, so a poor choice only costs time.
import ./elements { is_boundary, is_periodic }
import ./shape { Shape }
import ./signature { Cycles, Outlook, Signature }
import ./transfer { Batch, Places, max_runs_in_tile }

// Starting a loop costs about as much as this many of its rounds, or as this many bytes of a run.
const short_loop = 16
pub const short_run = 128

// The stage should fit easily in the first-level cache, with the memory that it came from.
pub const stage_size = 4096

// How to go on with a repeat or a list.
pub type Way =
  // This many items have the same types, and go a field at a time.
  | batch(Size)
  // The next items are put back together as records, which then go as a repeat of their own.
  | regroup(Records)
  // The next bytes are packed into a small buffer, combined there and unpacked.
  | stage
  // The next item, or the rest of it, is walked by itself.
  | item

// Some records that have the same types. Simplifying ignores types, and has cut each of them into
// `pieces` items that are `stride` apart.
pub data Records { count: Size, pieces: Size, stride: Int }

// Chooses a way for the items that have bytes from..to of a message with these types. If
// `is_begun`, those start partway through an item.
pub fn best_way(
  types: Signature,
  item: Shape,
  places: Places,
  is_begun: Bool,
  from: Size,
  to: Size,
) -> Way {
  proved require is_boundary(types.phases(), from)
  claim if result is :batch(count) {
    not is_begun
      and count >= 1
      and from + count * item.size <= to
      and is_periodic(types.types(), types.phases(), from, from + count * item.size, item.size)
  }

  claim if result is :regroup(records) {
    not is_begun
      and from + records.count * records.pieces * item.size <= to
      and places is :even(_, stride)
      and stride == records.stride
  }

  (length, period, streaks) = match outlook(types, from, to) {
    :uniform(element, length) => (length, element.size, 0)
    // An item that has many cycles makes tight loops by itself.
    :cycles(cycles) if item.size > short_loop * cycles.size => return :item
    :cycles(Cycles { count, size, streaks }) => (count * size, size, item.size / size * streaks)
  }

  ahead = Ahead { item, size: to - from, length, period, streaks }
  count = ahead.alike()
  proof if count > 0 {
    spec (end, last) = (from + length, from + count * item.size)
    elements.longer_period(types.types(), types.phases(), from, end, period, item.size, last)
  }

  // Only whole items make a batch or a record. If those come next, this item is finished by itself,
  // because the stage would run on into them.
  if is_begun {
    is_better_next = ahead.is_long_batch() or ahead.has_cut_records()
    return if not is_better_next and ahead.suits_stage() { :stage } else { :item }
  }

  if ahead.is_long_batch() { return :batch(count) }
  if ahead.has_cut_records() {
    // In a list, each record's pieces may lie differently.
    :even(_, stride) = places else return :stage
    return :regroup(Records { count: length / period, pieces: period / item.size, stride })
  }

  if ahead.suits_stage() { return :stage }
  if ahead.is_short_batch() { :batch(count) } else { :item }
}

// The next `size` bytes of some items. The types of the first `length` repeat every `period` bytes,
// which gives an item about this many streaks, or 0 if there's only one type.
data Ahead { item: read Shape, size: Int, length: Size, period: Size, streaks: Int }

// How many of the next items are known to have the same types.
inline fn Ahead.alike(self) -> Size {
  if @item.size % @period == 0 { @length / @item.size } else { 0 }
}

// The item has so few runs that a loop for each is worthwhile. A draft's fields can't be looked up.
inline fn Ahead.is_simple(self) -> Bool {
  @item.run_count <= max_runs_in_tile and not @item.is_draft
}

// By itself, the item would start a loop for each of its parts and each of its streaks, and those
// loops would be short.
inline fn Ahead.is_choppy(self) -> Bool {
  loops = @streaks + if @item.form is :group(group) { group.shapes.size } else { 0 }
  @item.run_count < short_loop * loops and @item.size < short_run * loops
}

// Enough items are alike to repay a loop for each field.
inline fn Ahead.is_long_batch(self) -> Bool {
  @alike() >= short_loop and (@is_simple() or (@is_choppy() and not @item.is_draft))
}

// Only a few items are alike, but each has few runs, and few streaks for their number.
inline fn Ahead.is_short_batch(self) -> Bool { @is_simple() and @alike() > @streaks / 2 }

// The types repeat after several items, and enough times to repay a loop for each field.
inline fn Ahead.has_cut_records(self) -> Bool {
  is_cut = @period > @item.size and @period % @item.size == 0
  @is_simple() and is_cut and @length >= short_loop * @period
}

// There are many small runs, and either the item is choppy or the types don't keep in step with it
// for long. A large item's own parts choose whether to use the stage.
inline fn Ahead.suits_stage(self) -> Bool {
  run_size = @item.size / @item.run_count
  if run_size >= short_run or @size <= short_loop * run_size { return false }
  is_out_of_step = @item.size % @period != 0 or @length < short_loop * run_size
  @is_choppy() or (4 * @item.size < stage_size and is_out_of_step)
}

// Finding a field takes two searches, so it's shared by this many items even if they're large.
const items_per_search = 64

// How many items of several fields go together. They stay in the cache from one field to the next.
pub inline fn batch_limit(batch: Batch) -> Size { max(batch.tile_size(), items_per_search) }

// How the types go on from this byte of a message, with cycles only where they're worth using.
pub inline fn outlook(types: Signature, from: Size, to: Size) -> Outlook {
  signature.outlook(types, from, to, has_enough_copies)
}

// A pattern of so few streaks starts so few loops that any two copies will do.
const few_streaks = 8

// Segments that are this long on average, in bytes, make tight loops by themselves.
const long_segment = 1024

// A larger pattern starts more loops, so it needs a copy for each time that it has this many bytes.
const bytes_per_copy = 32

// This is well over `short_loop`, so each loop repays its start, however many loops there are.
const ample_copies = 24

// Whether it pays to go through this many bytes of a pattern's copies a field at a time, with a
// loop for each field. The other way is to take each copy's streaks in turn.
fn has_enough_copies(pattern: Signature, size: Size) -> Bool {
  if pattern.segment_count() <= few_streaks and not pattern.has_patterns() { return true }
  if pattern.size >= long_segment * pattern.segment_count() { return false }
  size >= min(pattern.size / bytes_per_copy, ample_copies) * pattern.size
}
