import ./device { Band, Device }
import ./helpers { Sketch, band_at, pitch_at, plain_best_score, plain_score, plenty }

fn lowest(device: Device) -> List<Step> { device.bands.map(band => band.min_step) }

test "two controls move together where neither could move alone" {
  device = Device {
    bands: [band_at(500), band_at(1000)],
    curve: [pitch_at(500, 6), pitch_at(1000, 0)],
  }

  expect improve(Gains.measure(device), [7, -3], plenty).steps == [8, -4]
}

test "a pitch that can't be helped doesn't excuse errors elsewhere" {
  device = Device {
    bands: [band_at(100), band_at(100_000)],
    curve: [pitch_at(100, 5), pitch_at(100_000, 20, ceiling_db: 10)],
  }

  expect improve(Gains.measure(device), [0, 0], plenty).steps == [5, 10]
}

test "a small device gets the best of all its settings" (sketch: Sketch) {
  device = sketch.device()
  best = plain_best_score(device) else return
  proposal = improve(Gains.measure(device), lowest(device), plenty)
  expect plain_score(device, proposal.steps) == best and proposal.verdict == :best_possible
}

test "a search that's cut short is safe, no worse, and doesn't boast" (sketch: Sketch) {
  device = sketch.device()
  start = plain_score(device, lowest(device)) else return
  best = plain_best_score(device) else panic("the lowest setting is safe")
  gains = Gains.measure(device)
  for effort in 1..=40 {
    proposal = improve(gains, lowest(device), effort)
    expect plain_score(device, proposal.steps) is some(score)
      and score <= start
      and (score.miss == best.miss or not proposal.verdict.has_least_miss())
      and (score.ties(best) or proposal.verdict != :best_possible)
  }
}

test "a better setting is found even if it's too wide a change for any window" {
  // The first band and the last coincide. The bands between them are stuck at 0.
  var bands = List.filled(max_neighbors + 1, band_at(1000, 0, 0))
  bands[0] = Band { ..band_at(1000, 0, 1), step_db: 4 }
  bands[max_neighbors] = Band { ..band_at(1000, 0, 1), step_db: 5 }
  gains = Gains.measure(Device { bands, curve: [pitch_at(1000, 5)] })

  idle = List.filled(max_neighbors, Step(0))
  expect improve(gains, [1] + idle, plenty)
    == Proposal { steps: idle + [1], verdict: :best_possible }
}

test "a tie is broken by a change to eight neighbors" {
  // The first band and the last coincide, and nothing reaches the pitch with the worst error.
  var bands = List.filled(8, band_at(1000, 0, 0))
  bands[0] = Band { ..band_at(1000, 0, 1), step_db: 4 }
  bands[7] = Band { ..band_at(1000, 0, 1), step_db: 5 }
  gains = Gains.measure(Device { bands, curve: [pitch_at(1000, 5), pitch_at(1_000_000, 20)] })

  idle = List.filled(7, Step(0))
  expect improve(gains, [1] + idle, plenty).steps == idle + [1]
}

test "the errors that a wide change leaves elsewhere are smoothed out" {
  // The last band does better than the first, but leaks 0.18 dB to where the second can undo it.
  var bands = List.filled(9, band_at(1000, 0, 0))
  bands[0] = Band { ..band_at(1000, 0, 1), width_octaves: 0.1, step_db: 4 }
  bands[1] = Band { ..band_at(8000, -1, 0), width_octaves: 0.1, step_db: 0.18 }
  bands[8] = Band { ..band_at(1000, 0, 1), step_db: 5 }
  gains = Gains.measure(Device { bands, curve: [pitch_at(1000, 5.5), pitch_at(8000, 0)] })

  expect improve(gains, [1, 0, 0, 0, 0, 0, 0, 0, 0], plenty).steps == [0, -1, 0, 0, 0, 0, 0, 0, 1]
}

test "a smaller miss is found even if it's too wide a change for any window" {
  // The first band and the last coincide. The last meets the tolerance, but is further off at 500
  // Hz.
  var bands = List.filled(max_neighbors + 1, band_at(1000, 0, 0))
  bands[0] = Band { ..band_at(1000, 0, 1), step_db: 4 }
  bands[max_neighbors] = Band { ..band_at(1000, 0, 1), step_db: 5 }
  curve = [pitch_at(500, -1), pitch_at(1000, 5, tolerance_db: 0.5)]

  idle = List.filled(max_neighbors, Step(0))
  expect improve(Gains.measure(Device { bands, curve }), [1] + idle, plenty)
    == Proposal { steps: idle + [1], verdict: :best_possible }
}

test "the largest effort is allowed with tolerances too" {
  device = Device { bands: [band_at(1000)], curve: [pitch_at(1000, 5, tolerance_db: 0)] }
  expect improve(Gains.measure(device), [0], Int.max_value()).steps == [5]
}
