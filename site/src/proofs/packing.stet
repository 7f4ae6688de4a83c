part of packing

// A doll that's held accounts for exactly one fit.
proof fn held_once(fits: [Fit], doll: Int) {
  require has_no_rivals(fits)
  claim fits.count(fit => fit.inner < doll + 1)
    == fits.count(fit => fit.inner < doll) + Int(is_held(fits, doll))

  if fits.size > 0 { held_once(fits[..fits.size - 1], doll) }
}
