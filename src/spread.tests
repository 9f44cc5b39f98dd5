fn described(error: RangeError) -> Text { "{error}" }

test described {
  :least_above_greatest(5, 4)  => "the range 5 to 4 has its least above its greatest"
  :too_narrow(0, 1, 3)         => "the range 0 to 1 is too narrow for 3 different values"
  :too_narrow(-128, 127, 1000) => "the range -128 to 127 is too narrow for 1,000 different values"
}
