test is_programs_own {
  "./plant/heads.Head"             => true
  "plant/heads.Head"               => true
  "plant/heads.Head<vendor/a/a.B>" => true
  "html/html.Tag"                  => false
  "vendor/bells/bells.Bell"        => false
  "int"                            => false
}

test takes_a_type {
  "vendor/bells/bells.Bell"         => false
  "vendor/bells/bells.Digits<2,10>" => false
  "vendor/bells/bells.Ring<int,8>"  => true
  "vendor/bells/bells.Ring<8,int>"  => true
}
