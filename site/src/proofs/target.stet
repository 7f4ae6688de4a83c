part of target

// Each fit uses up a doll or a hollow of the bottleneck, which no other fit can then have.
proof fn fits_use_up_bottleneck(fits: [Fit], dolls: [Int], hollows: [Int]) {
  require has_no_rivals(fits)
  require every fit in fits { dolls.has(fit.inner) or hollows.has(fit.outer) }
  claim fits.size <= dolls.size + hollows.size

  if fits.last() is some(last) {
    other_dolls = dolls.filter(doll => doll != last.inner)
    other_hollows = hollows.filter(hollow => hollow != last.outer)
    fits_use_up_bottleneck(fits[..fits.size - 1], other_dolls, other_hollows)
  }
}
