import ./helpers { band_at, pitch_at }

const example = Device {
  bands: [band_at(1000, -8, 8)],
  curve: [pitch_at(500, 5), pitch_at(1000, 4, ceiling_db: 6)],
}

test "the worst error may be on either side of the target" {
  expect Trial.run(example, [4]).worst_error(example.curve) == 3
  expect Trial.run(example, [8]).worst_error(example.curve) == 4
}

test "a response may touch the ceiling, but not pass it" {
  expect Trial.run(example, [6]).is_safe(example)
  expect not Trial.run(example, [7]).is_safe(example)
  expect Trial.run(example, [7]).first_whistle(example.curve) == 1
}

test "a step outside its control's range isn't safe" {
  expect Trial.run(example, [-8]).is_safe(example)
  expect not Trial.run(example, [-9]).is_safe(example)
  expect not Trial.run(example, [9]).is_in_range(example.bands)
}

test "a miss is how far an error on either side passes its tolerance" {
  curve = [pitch_at(500, 20), pitch_at(1000, 4, tolerance_db: 2), pitch_at(2000, none)]
  device = Device { ..example, curve }
  expect Trial.run(device, [each(2, 4, 6)]).worst_miss(curve) == 0
  expect Trial.run(device, [each(1, 7)]).worst_miss(curve) == 1
}

test "the worst miss needn't be at the worst error" {
  curve = [pitch_at(500, 9, tolerance_db: 8), pitch_at(1000, 2.01, tolerance_db: 0)]
  expect Trial.run(Device { ..example, curve }, [0]).worst_miss(curve) == 2.01
}
