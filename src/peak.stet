// The highest point of a temperature or a load.

pub data Peak { value: F64, minute: Size }

// Returns the highest value, and when it's first reached.
pub fn Peak.of(values: [F64]) -> Peak {
  claim result.minute < values.size and identical(result.value, values[result.minute])
  claim not values.any(value => value > result.value)

  var highest = Peak { value: values[0], minute: 0 }
  for minute, value in values {
    if value > highest.value { highest = Peak { value, minute } }
  }

  highest
}

test "a peak is the first of the highest" {
  expect Peak.of([-3.0, -1.0, -2.0, -1.0]) == Peak { value: -1.0, minute: 1 }
}
