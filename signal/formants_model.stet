// The picking of one frame's formants, without lanes.
part of formants

pub spec fn Picker.formants_in(self, factors: Quadratics) -> Formants? {
  (first, second) = @lowest_of(factors, factor_count)
  if not (first.q > @min_formant_q and second.q > @min_formant_q) { return none }

  // These two restate the rules for a tone and a reflection, so that the proof checks the code's.
  if @stronger_count(factors, second.cosine, factor_count) >= usual_low_count { return none }

  (low_count, flattened_count) = @low_and_flattened(factors, second.cosine, factor_count)
  if low_count < usual_low_count and flattened_count > 0 { return none }
  formants_of(@hertz(first.cosine), @hertz(second.cosine))
}

spec data Candidate { cosine: F32, q: F32 }

spec fn Candidates.in_lane(self, k: Lane) -> Candidate {
  Candidate { cosine: @cosine[k], q: @q[k] }
}

// The lowest two candidates among the first `count` factors.
spec fn Picker.lowest_of(self, factors: Quadratics, count: Int) -> (Candidate, Candidate) {
  decreases count

  missing = Candidate { cosine: -1.0, q: 0.0 }
  if not (0 < count <= factor_count and factors.is_complete()) { return (missing, missing) }

  (first, second) = @lowest_of(factors, count - 1)
  q = factors.q[count - 1]
  root = Candidate { cosine: -0.5 * factors.p[count - 1] / q.sqrt(), q }
  if not (q > @min_candidate_q and root.cosine < @max_cosine) { return (first, second) }
  if root.cosine > first.cosine { return (root, first) }
  (first, if root.cosine > second.cosine { root } else { second })
}

// How many of the first `count` factors are low candidates, and how many are flattened below F2.
spec fn Picker.low_and_flattened(
  self,
  factors: Quadratics,
  f2_cosine: F32,
  count: Int,
) -> (Int, Int) {
  claim 0 <= result.0 <= max(count, 0) and 0 <= result.1 <= max(count, 0)
  decreases count

  if not (0 < count <= factor_count and factors.is_complete()) { return (0, 0) }

  (low_count, flattened_count) = @low_and_flattened(factors, f2_cosine, count - 1)
  q = factors.q[count - 1]
  cosine = cosine_of(factors.p[count - 1], q)
  (low_count + Int(@is_low(cosine, q)), flattened_count + Int(@is_flattened(cosine, q, f2_cosine)))
}

// How many of the first `count` factors are low candidates that are stronger than F2.
spec fn Picker.stronger_count(self, factors: Quadratics, f2_cosine: F32, count: Int) -> Int {
  claim 0 <= result <= max(count, 0)
  decreases count

  if not (0 < count <= factor_count and factors.is_complete()) { return 0 }

  (p, q) = (factors.p[count - 1], factors.q[count - 1])
  loss = loss_of(factors, cosine_of(p, q), factor_count)
  is_stronger = stronger_ratio * loss < loss_of(factors, f2_cosine, factor_count)
  @stronger_count(factors, f2_cosine, count - 1) + Int(@is_low(cosine_of(p, q), q) and is_stronger)
}

// The loss of the first `count` factors.
spec fn loss_of(factors: Quadratics, cosine: F32, count: Int) -> F32 {
  decreases count

  if not (0 < count <= factor_count and factors.is_complete()) { return 1.0 }

  loss_of(factors, cosine, count - 1)
    * factor_loss(factors.p[count - 1], factors.q[count - 1], cosine)
}

// A frame whose roots weren't found never has formants.
pub proof fn unsolved_has_none(picker: Picker) {
  claim picker.formants_in(roots.no_factors()) is none
  claim picker.formants_in(roots.quadratics_of(roots.no_factorization)) is none
}
