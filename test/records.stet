// Sums repeats and lists of one record, and fails if that is wrong or takes too many unpacks.
// test/records.sh builds this and runs it.
import random { Rng }
import scatter { Element, Plan }
import /support/samples { Field, chosen_offsets, is_chosen, record, spaced, wide_fields }
import /support/timing

const population = 1_000_000

// A sum takes about three unpacks at most, or four if the type keeps changing in hundreds of
// fields. The rest allows for a busy machine.
fn max_slowdown(fields: Size) -> F64 {
  if fields < 100 { 4.5 } else { 8.0 }
}

// One record's bytes, with the value in each field and 0x55 between them.
fn filled(fields: [Field], stride: Size, value: Int) -> List<u8> {
  var bytes = List.filled(stride, u8(0x55))
  for Field { offset, element } in fields {
    bits = match element {
      :f64 => F64(value).bits()
      :f32 => u64(F32(value).bits())
      else => u64(value)
    }

    bytes[offset..offset + element.size].copy_from(bits.le_bytes()[..element.size])
  }

  bytes
}

// Leaves out about `percent` of the records. With none left out, the layout is a repeat.
fn check(name: Str, fields: [Field], stride: Size, count: Size, percent: Int) {
  (item, offsets) = (record(fields), chosen_offsets(count, percent, stride))
  plan = Plan(if percent == 0 { :repeat(count, stride, item) } else { :list(offsets, item) })
  receiver = plan.receiver(plan.signature(), count * stride)

  (ones, threes) = (filled(fields, stride, 1), filled(fields, stride, 3))
  var memory = ones.repeat(count)
  var held = List.filled(plan.size, u8(0)), sent = List.filled(plan.size, u8(0))
  _ = plan.pack(memory, 0, edit held)
  _ = plan.pack(filled(fields, stride, 2).repeat(count), 0, edit sent)

  (unpacking, summing) = timing.unpack_and_sum(5, receiver, edit memory, sent)
  timing.unpack(receiver, edit memory, held)
  timing.sum(receiver, edit memory, sent)
  for i in 0..count {
    expected = if is_chosen(i, percent) { threes[..] } else { ones[..] }
    if memory[i * stride..(i + 1) * stride] != expected { panic("{name}: record {i} is wrong") }
  }

  Console.print("{name}, {100 - percent}%: {(summing / unpacking).to_fixed(1)} unpacks")
  if summing > max_slowdown(fields.size) * unpacking { panic("a sum of records is too slow") }
}

// Types that keep to one kind, take turns or follow no rule, in fields that are evenly or unevenly
// apart.
fn random_fields(edit rng: Rng, count: Size) -> List<Field> {
  var kinds: List<Element> = [:u8, :i16, :i32, :f32, :i64, :f64]
  rng.shuffle(edit kinds)
  (variety, turn) = (rng.between(1, 3), [1, 1, 3, 20][rng.below(4)])
  (is_ruled, is_even) = (rng.chance(0.7), rng.chance(0.6))
  List.filled_by(count, i => Field {
    offset: 16 * i + if is_even { 0 } else { rng.below(8) },
    element: kinds[if is_ruled { i / turn % variety } else { rng.below(variety) }],
  })
}

pub fn check_all() {
  for percent in [0, 10, 3] {
    check("two pairs", spaced([:f64, :i32, :f64, :i32]), 64, population, percent)
    check("17 fields", wide_fields(17), 480, population, percent)
    check("30 fields", wide_fields(30), 480, population, percent)
  }

  var rng = random.new(1)
  for count in [2, 3, 6, 17, 40, 100, 300, 1000] {
    for n in 0..6 {
      (fields, stride) = (random_fields(edit rng, count), 16 * (count + rng.below(2)))
      check("{count} random fields", fields, stride, 4 * population / count, [0, 10, 3][n % 3])
    }
  }
}
