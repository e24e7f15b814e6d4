// Why `widen` spends no more room than there is, and closes no gap, whatever the rounding.

part of spacing

proof fn nothing_is_widened(positions: [F64], spare: F64, scale: F64) {
  claim if are_positions(positions, spare, scale) {
    is_widened(positions, spare, positions, spare, scale * 1e-14)
  }
}

proof fn shifts_widen(now: [F64], was: [F64], growth: [F64], spare: F64, scale: F64) {
  spec total = growth.sum()
  spec fraction = min(spare / total, 1.0)

  require now.size == was.size, growth.size == was.size - 1, not total <= 0.0, not spare <= 0.0
  require every i in 0..now.size {
    identical(now[i], if i > 0 { was[i] + growth[..i].sum() * fraction } else { was[i] })
  }

  spec left = max(spare - total, 0.0)
  claim if are_positions(was, spare, scale) and is_growth(growth) {
    is_widened(now, left, was, spare, scale * 1e-14)
  }

  if are_positions(was, spare, scale) and is_growth(growth) {
    running_sums_grow(growth, growth.size)
    fraction_is_affordable(total, spare, scale)
    prove every i in 0..now.size { is_shift(growth[..i].sum() * fraction, left, spare, scale) } by {
      shift_is_affordable(growth[..i].sum(), total, fraction, left, spare, scale)
    }

    prove every i in 0..now.size { now[i] == was[i] + growth[..i].sum() * fraction }
    prove every i in 0..now.size {
      was[i] <= now[i] and now[i] + left <= was[i] + spare + scale * 1e-14
    } by {
      shift_spends_spare(now[i], was[i], growth[..i].sum() * fraction, left, spare, scale)
    }

    prove every i in 1..now.size { was[i] + now[i - 1] <= now[i] + was[i - 1] + scale * 1e-14 } by {
      product_keeps_order(growth[..i - 1].sum(), growth[..i].sum(), fraction)
      shifts_keep_gap(
        now[i - 1],
        now[i],
        was[i - 1],
        was[i],
        growth[..i - 1].sum() * fraction,
        growth[..i].sum() * fraction,
        scale,
      )
    }
  }
}

proof fn running_sums_grow(growth: [F64], count: Int) {
  require is_growth(growth), 0 <= count <= growth.size <= 10_000_000

  claim 0.0 <= growth[..count].sum() <= F64(count) * 2e22
  claim every i in 0..count + 1 { 0.0 <= growth[..i].sum() <= growth[..count].sum() }
  claim every i in 1..count + 1 { growth[..i - 1].sum() <= growth[..i].sum() }

  if count > 0 {
    running_sums_grow(growth, count - 1)
    spec before = growth[..count - 1].sum()
    prove identical(growth[..count].sum(), before + growth[count - 1])
  }
}

proof fn fraction_is_affordable(total: F64, spare: F64, scale: F64) {
  require 1e-20 <= scale <= 1e20, 0.0 < spare <= 3.0 * scale, 0.0 < total <= 1e30

  spec fraction = min(spare / total, 1.0)
  spec left = max(spare - total, 0.0)
  claim 0.0 <= fraction <= 1.0 and 0.0 <= left <= spare
  claim total * fraction + left <= spare + scale * 3e-15

  prove 0.0 <= fraction <= 1.0
  prove total * fraction <= total * 1.0
  if total > spare and total > 1e-36 {
    prove total * fraction <= total * (spare / total)
    quotient_is_undone(spare, total)
  }
}

proof fn quotient_is_undone(spare: F64, total: F64) {
  require 0.0 <= spare <= 4e20, 1e-36 <= total <= 1e30

  claim total * (spare / total) <= spare * 1.0000000000000007 + 1e-36
}

spec fn is_shift(shift: F64, left: F64, spare: F64, scale: F64) -> Bool {
  0.0 <= shift <= 4.0 * scale and shift + left <= spare + scale * 3e-15
}

proof fn shift_is_affordable(
  before: F64,
  total: F64,
  fraction: F64,
  left: F64,
  spare: F64,
  scale: F64,
) {
  require 1e-20 <= scale <= 1e20, 0.0 <= left <= spare <= 3.0 * scale, 0.0 <= fraction <= 1.0
  require 0.0 <= before <= total <= 1e30, total * fraction + left <= spare + scale * 3e-15

  claim is_shift(before * fraction, left, spare, scale)

  sum_keeps_order(before * fraction, left, total * fraction, left)
}

proof fn product_keeps_order(a: F64, b: F64, fraction: F64) {
  require 0.0 <= a <= b <= 1e30, 0.0 <= fraction <= 1.0

  claim 0.0 <= a * fraction <= b * fraction <= b
}

proof fn shift_spends_spare(now: F64, was: F64, shift: F64, left: F64, spare: F64, scale: F64) {
  require 1e-20 <= scale <= 1e20, 0.0 <= left <= spare <= 3.0 * scale, 0.0 <= was <= 6.0 * scale
  require is_shift(shift, left, spare, scale), now == was + shift

  claim was <= now and now + left <= was + spare + scale * 1e-14
}

proof fn shifts_keep_gap(
  a: F64,
  b: F64,
  was_a: F64,
  was_b: F64,
  a_shift: F64,
  b_shift: F64,
  scale: F64,
) {
  require 1e-20 <= scale <= 1e20, 0.0 <= was_a <= 6.0 * scale, 0.0 <= was_b <= 6.0 * scale
  require 0.0 <= a_shift <= b_shift <= 4.0 * scale, a == was_a + a_shift, b == was_b + b_shift

  claim was_b + a <= b + was_a + scale * 1e-14
}

// The rounding that's allowed for once this many wishes have been granted.
spec fn error_after(wishes: Int, scale: F64) -> F64 {
  F64(min(max(wishes, 0), 5) + 1) * (scale * 2.5e-14)
}

spec fn are_tight(positions: [F64], spare: F64, scale: F64) -> Bool {
  1e-20 <= scale <= 1e20
    and -scale * 1e-12 <= spare <= 2.2 * scale
    and every position in positions { 0.0 <= position <= 2.2 * scale }
}

proof fn widening_starts(tight: [F64], spare: F64, scale: F64) {
  require are_tight(tight, spare, scale)

  claim is_widened(tight, spare, tight, spare, error_after(0, scale))
}

proof fn widened_is_in_range(
  now: [F64],
  spare: F64,
  tight: [F64],
  first_spare: F64,
  wishes: Int,
  scale: F64,
) {
  require are_tight(tight, first_spare, scale),
    is_widened(now, spare, tight, first_spare, error_after(wishes, scale))

  claim are_positions(now, spare, scale) and 0.0 <= error_after(wishes, scale) <= scale * 1.6e-13

  spec error = error_after(wishes, scale)
  prove every i in 0..now.size { 0.0 <= now[i] <= 6.0 * scale } by {
    position_is_in_range(now[i], spare, tight[i], first_spare, error, scale)
  }
}

proof fn position_is_in_range(
  now: F64,
  spare: F64,
  tight: F64,
  first_spare: F64,
  error: F64,
  scale: F64,
) {
  require 1e-20 <= scale <= 1e20, 0.0 <= tight <= 2.2 * scale, 0.0 <= error <= scale * 2e-13
  require -scale * 1e-12 <= spare <= first_spare <= 2.2 * scale
  require tight <= now, now + spare <= tight + first_spare + error

  claim now <= 4.5 * scale

  prove now <= 1e21
}

proof fn widening_adds_up(
  now: [F64],
  spare: F64,
  was: [F64],
  was_spare: F64,
  tight: [F64],
  first_spare: F64,
  wishes: Int,
  scale: F64,
) {
  require are_tight(tight, first_spare, scale), 0 <= wishes < 5
  require is_widened(was, was_spare, tight, first_spare, error_after(wishes, scale))
  require is_widened(now, spare, was, was_spare, scale * 1e-14)

  claim is_widened(now, spare, tight, first_spare, error_after(wishes + 1, scale))

  spec error = error_after(wishes, scale)
  spec next = error_after(wishes + 1, scale)
  widened_is_in_range(was, was_spare, tight, first_spare, wishes, scale)
  error_grows(wishes, scale)
  prove every i in 0..now.size {
    now[i] <= 4.6 * scale and now[i] + spare <= tight[i] + first_spare + next
  } by {
    errors_add(now[i] + spare, was[i] + was_spare, tight[i] + first_spare, error, next, scale)
    position_is_in_range(now[i], spare, tight[i], first_spare, next, scale)
  }

  prove every i in 1..now.size { tight[i] + now[i - 1] <= now[i] + tight[i - 1] + next } by {
    prove now[i - 1] <= 4.6 * scale and now[i] <= 4.6 * scale
    gap_errors_add(
      now[i - 1],
      now[i],
      was[i - 1],
      was[i],
      tight[i - 1],
      tight[i],
      error,
      next,
      scale,
    )
  }
}

proof fn error_grows(wishes: Int, scale: F64) {
  require 1e-20 <= scale <= 1e20, 0 <= wishes < 5

  claim error_after(wishes, scale) + scale * 2.4e-14
    <= error_after(wishes + 1, scale)
    <= scale * 1.6e-13
}

proof fn errors_add(a: F64, b: F64, c: F64, error: F64, next: F64, scale: F64) {
  require 1e-20 <= scale <= 1e20,
    0.0 <= error,
    error + scale * 2.4e-14 <= next <= scale * 1.6e-13,
    error <= scale
  require b.abs() <= 11.0 * scale, c.abs() <= 5.0 * scale, a <= b + scale * 1e-14, b <= c + error

  claim a <= c + next
}

proof fn gap_errors_add(
  a: F64,
  b: F64,
  was_a: F64,
  was_b: F64,
  tight_a: F64,
  tight_b: F64,
  error: F64,
  next: F64,
  scale: F64,
) {
  require 1e-20 <= scale <= 1e20,
    0.0 <= error,
    error + scale * 2.4e-14 <= next <= scale * 1.6e-13,
    error <= scale
  require 0.0 <= tight_a <= was_a <= a <= 4.6 * scale, 0.0 <= tight_b <= was_b <= b <= 4.6 * scale
  require was_b + a <= b + was_a + scale * 1e-14, tight_b + was_a <= was_b + tight_a + error

  claim tight_b + a <= b + tight_a + next
}
