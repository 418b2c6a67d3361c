// These feed the watch its estimates directly, to try each of its rules right at the edge. The
// command stays at 0, so at the usual tolerance a wrong strength could explain half of any change.

const pace = 0.1
const settling_samples = 70

// A watch with a threshold of 1, that has finished starting.
fn steady_watch(tolerance: F64 = 2.0) -> LoadWatch {
  var watch = LoadWatch(order: 1, disturbance: 0.0, threshold: 1.0, tolerance)
  watch.feed(0.0, samples: 200)
  watch
}

// Unless `unrest` is lowered, the observer is surprised enough for any jitter to be believed.
fn LoadWatch.feed(edit self, disturbance: F64, samples: Int, jitter: F64 = 0.0, unrest: F64 = 4.0) {
  noise = NoiseSample { jitter, unrest, older_share: 1.0 }
  seen = Observation { pace, command: 0.0, disturbance, noise }
  for _ in 0..samples { @watch(Gains(1, pace), seen) }
}

test "a change is only logged if it's over the threshold whatever the strength" {
  tolerance = each(1.0, 1.1, 2.0, 10.0)
  var watch = steady_watch(tolerance)
  size = tolerance + each(-0.01, 0.01)
  watch.feed(each(size, -size), samples: 500)
  expect watch.changes.map(change => change.start) == if size > tolerance { [200] } else { [] }
}

test "a change has to be 8 times the most jitter that there was while it settled" {
  var watch = steady_watch()
  size = each(15.9, 16.1)
  watch.feed(size, samples: each(0, 30))
  watch.feed(size, samples: 1, jitter: 1.0)
  watch.feed(size, samples: 500)
  expect watch.changes.size == if size > 16.0 { 1 } else { 0 }
}

test "jitter that came with a change doesn't count once the observer is calm" {
  var watch = steady_watch()
  earlier = each(0.0, 0.5)
  watch.feed(0.0, samples: 500, jitter: earlier)
  watch.feed(7.0, samples: 1, jitter: earlier)
  watch.feed(7.0, samples: 500, jitter: 1.0, unrest: 0.0)
  expect watch.changes.size == if earlier == 0.0 { 1 } else { 0 }
}

test "a change that's in doubt is kept for four settling times, and no longer" {
  var watch = steady_watch()
  extra = each(-5, 5)
  watch.feed(1.5, samples: 4 * settling_samples + extra)
  watch.feed(2.5, samples: 500)
  expect watch.changes.map(change => change.start) == if extra < 0 { [200] } else { [] }
}

test "a watch that starts over waits as a new one does, and then logs again" {
  var watch = steady_watch()
  noise = NoiseSample { jitter: F64.nan(), unrest: F64.nan(), older_share: F64.nan() }
  watch.watch(Gains(1, pace), Observation { pace, command: F64.nan(), disturbance: 0.0, noise })
  watch.start_over(disturbance: 0.0)
  watch.feed(5.0, samples: 199)
  watch.feed(10.0, samples: 500)
  expect watch.changes.map(change => (change.start, change.before, change.after))
    == [(400, 5.0, 10.0)]
}
