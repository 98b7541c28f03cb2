// Lemmas about the order of forms, and the routine that a pair is sent to.
part of form

pub proof fn order_is_antisymmetric(a: Form, b: Form) { claim a.compare(b) == -b.compare(a) }

pub proof fn segments_go_to_their_routine(a: Form, b: Form, tolerance: F64) {
  claim if a is :segment(a_line) and b is :segment(b_line) {
    identical(a.nearest_to(b, tolerance), b_line.nearest_to_segment(a_line, tolerance).swapped())
  }

  unfold Form.nearest_to
  if a is :segment(a_line) { segment_goes_to_its_routine(b, a_line, tolerance) }
}

pub proof fn segment_goes_to_its_routine(form: Form, other: Segment, tolerance: F64) {
  claim if form is :segment(line) {
    identical(form.nearest_to_segment(other, tolerance), line.nearest_to_segment(other, tolerance))
  }

  unfold Form.nearest_to_segment
}
