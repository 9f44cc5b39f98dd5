fn described(mistake: Mistake) -> Text { "{mistake}" }

test described {
  :wrong_item(1, 2)   => "item 1 is chosen in place of item 2"
  :out_of_order(1, 2) => "item 1 is put before item 2, which is less"
  :tie_swapped(2, 1)  => "item 2 is put before item 1, which is equal and came earlier"
  :repeated(3)        => "item 3 is listed more than once"
  :missing(3)         => "item 3 is left out"
}
