part of trip

// Rounding doesn't take a meter out of the step that it's in.
proof fn stays_between(whole: Int, meter: Int, length: Int, step: Int, count: Int) {
  require length > 0, count > 0, step >= 0, step * length <= meter * count <= (step + 1) * length
  claim is_between(whole * meter / length, whole * step / count, whole * (step + 1) / count)

  keeps_order(whole, step, count, meter, length)
  keeps_order(whole, meter, length, step + 1, count)
}

proof fn keeps_order(whole: Int, a: Int, b: Int, c: Int, d: Int) {
  require a >= 0, b > 0, d > 0, a * d <= c * b
  claim if whole >= 0 { whole * a / b <= whole * c / d } else { whole * a / b >= whole * c / d }

  spec size = max(whole, -whole)
  quotients_keep_order(size * a, b, size * c, d)
  prove if whole < 0 {
    whole * a / b == -(size * a / b) and whole * c / d == -(size * c / d)
  }
}

proof fn quotients_keep_order(a: Int, b: Int, c: Int, d: Int) {
  require a >= 0, b > 0, d > 0, a * d <= c * b
  claim a / b <= c / d

  prove a / b * b * d <= a * d
}
