// Measures every stem against one scale.
import big { Integer }

// Lengths are in hundredths of a pixel.
pub const per_pixel = 100

// From the tip of the tallest stem to the tip of the deepest, if they stood side by side.
pub const reach = 280 * per_pixel

// A value of `span` would have a stem of `reach`. A negative length hangs below the ridge.
pub data Stems { span: Integer, lengths: List<Int?> }

// Whether `end` is zero or one of the values.
spec fn is_reached(end: Int, values: [Integer?]) -> Bool {
  end == 0 or any value in values { value is some(number) and number.value() == end }
}

// Whether `span` is the distance from zero, or from one of the values, to another of those.
spec fn is_within_spread(span: Int, values: [Integer?]) -> Bool {
  is_reached(span, values) or any value in values {
    value is some(lowest) and is_reached(lowest.value() + span, values)
  }
}

// Whether `length` is `value` to scale, rounded away from zero so that it keeps its sign.
spec fn is_to_scale(length: Int, value: Int, span: Int) -> Bool {
  if value > 0 {
    0 < length <= reach and (length - 1) * span < value * reach <= length * span
  } else if value < 0 {
    0 < -length <= reach and length * span <= value * reach < (length + 1) * span
  } else {
    length == 0
  }
}

pub fn measure(values: [Integer?]) -> Stems {
  claim result.lengths.size == values.size
  claim every at, value in values {
    if value is some(number) {
      result.lengths[at] is some(length)
        and is_to_scale(length, number.value(), result.span.value())
    } else {
      result.lengths[at] is none
    }
  }

  // The scale is no coarser than it has to be, or every stem could be a speck and still be to
  // scale.
  claim is_within_spread(result.span.value(), values)

  span = span_of(values)
  Stems { span, lengths: values.map(value => value.map(number => length_of(number, span))) }
}

// The distance from the lowest value to the highest, counting zero as one of them.
fn span_of(values: [Integer?]) -> Integer {
  claim every value in values {
    if value is some(number) { -result.value() <= number.value() <= result.value() }
  }

  claim is_within_spread(result.value(), values)

  var lowest = Integer.from_int(0), highest = Integer.from_int(0)
  for at, value in values {
    invariant lowest.value() <= 0 <= highest.value()
    invariant is_reached(lowest.value(), values) and is_reached(highest.value(), values)
    invariant every seen in values[..at] {
      if seen is some(number) { lowest.value() <= number.value() <= highest.value() }
    }

    some(number) = value else continue
    if number.compare(lowest) < 0 { lowest = number }
    if number.compare(highest) > 0 { highest = number }
  }

  highest.sub(lowest)
}

fn length_of(value: Integer, span: Integer) -> Int {
  claim if -span.value() <= value.value() <= span.value() {
    is_to_scale(result, value.value(), span.value())
  }

  sign = value.compare(Integer.from_int(0))
  if sign == 0 { return 0 }

  rounded_up = value.abs().mul_int(reach).add(span).sub(Integer.from_int(1))
  division = rounded_up.div_rem_floor(span) else panic("the span covers a value that isn't zero")
  size = division.quotient.to_int() else panic("no stem is longer than the reach")
  if sign < 0 { -size } else { size }
}
