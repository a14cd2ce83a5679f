// Checks that a prefix is the one for these characters.
pub fn expect_prefix_of(prefix: Prefix, codes: [u32]) {
  for k, unit in prefix.units {
    is_shown = k < codes.size and codes[..k].all(code => code < 0xffff)
    expect unit == if is_shown { min(codes[k], 0xffff) } else { 0 }
  }
}
