// Says how large a load change has to be, to stand out from the noise.
//
// The gauge's measure can't be taken as it is. If samples are far apart, a step in the load
// surprises the gauge too, and would hide itself and the steps after it. But real noise goes on
// surprising the observer, and a step doesn't. So the observer's unrest tells the two apart.

// A change has to be this many times the jitter to be suspected, and twice that to be sure. Jitter
// that came with the change is left out, if the change ends up this many times the unrest.
const noise_margin = 4.0

// Under real noise, the unrest is at least 0.8 times the jitter on average, since it's a mean size
// and not a standard deviation. It also wavers. This many times it is seldom less than the jitter.
const unrest_margin = 2.0

// What one sample showed of the noise. Jitter is the noise in the estimate of the disturbance.
pub data NoiseSample {
  jitter: F64,

  // The jitter that there would be if all noise were as large as this sample's surprise.
  unrest: F64,

  // The share of the measured noise's variance that came from earlier samples.
  older_share: F64,
}

pub type NoiseFloor {
  // The mean of the latest samples' unrest.
  unrest: F64 = 0.0,

  // The share of the measured noise's variance that came from logged changes, and isn't noise.
  false_share: F64 = 0.0,
}

pub fn NoiseFloor.new() -> NoiseFloor { NoiseFloor {} }

// Takes a sample, with this share in the mean, and returns the jitter that's believed.
pub fn NoiseFloor.follow(edit self, sample: NoiseSample, share: F64) -> F64 {
  @false_share *= sample.older_share
  jitter = @believed_jitter(sample)

  // This comes afterward, so that a step's first surprise doesn't raise the bar for noticing it.
  @unrest += share * (sample.unrest - @unrest)
  jitter
}

// The measured jitter, less what logged changes added to it. But real noise may have begun during
// one of those, so as much as the unrest bears out is always believed.
pub fn NoiseFloor.believed_jitter(self, sample: NoiseSample) -> F64 {
  max(sample.jitter * (1.0 - @false_share).sqrt(), min(sample.jitter, unrest_margin * @unrest))
}

// What a logged change added to the measured noise mustn't hide a smaller change after it.
pub fn NoiseFloor.note_change(edit self, jitter_before: F64, sample: NoiseSample) {
  if jitter_before < sample.jitter { @false_share = 1.0 - (jitter_before / sample.jitter).powi(2) }
}

// The least shift in the load that's worth suspecting, under this jitter.
pub fn least_onset(jitter: F64) -> F64 { noise_margin * jitter }

// The sizes that a suspected change is judged by. None is under the log's threshold.
pub data Bars {
  // It stands out from the most jitter that there has been since it started.
  sure: F64,

  // It would stand out, if the jitter that came with it were its own doing.
  possible: F64,

  // It also stands out from the unrest that's left, so it has outlasted that jitter.
  outlasting: F64,
}

pub fn NoiseFloor.bars(self, threshold: F64, jitter_before: F64, most_jitter: F64) -> Bars {
  possible = max(threshold, 2.0 * noise_margin * min(most_jitter, jitter_before))
  Bars {
    sure: max(threshold, 2.0 * noise_margin * most_jitter),
    possible,
    outlasting: max(possible, noise_margin * @unrest),
  }
}
