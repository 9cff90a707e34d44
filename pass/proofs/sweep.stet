// Why a counter under `!=` stays between the two ends that are worked out from its limit.

part of sweep

// How far the counter has to go, if words didn't wrap. It's negative if the counter goes down.
spec fn gap_for(start: Word, limit: Word, step: Int, count: Word) -> Int {
  left_over = (step.sign() * (limit - start - step * count)).floor_mod(0x1_0000)
  step * count + step.sign() * left_over
}

proof fn gap_leads_to_limit(start: Word, limit: Word, step: Int, count: Word) {
  require -0x8000 < step < 0x8000 and is_within_a_step(limit -% start, Word.wrap(step), count)

  spec gap = gap_for(start, limit, step, count)
  claim (limit - gap - start) % 0x1_0000 == 0
  claim if step > 0 { 0 <= gap - step * count < step } else { step < gap - step * count <= 0 }
}

proof fn strides_fit(stride: Int, k: Word, count: Word, most: Word) {
  require stride >= 0 and k < count <= most
  claim 0 <= stride * k and stride * k + stride <= stride * count <= stride * most
}
