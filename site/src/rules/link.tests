test cave_of_link {
  "1"                              => 1
  "19"                             => 19
  "007"                            => 7
  "000000000000000000000000000019" => 19
  "1000000"                        => 1_000_000
  "0"                              => none
  "1000001"                        => none
  "99999999999999999999999"        => none
  "18446744073709551617"           => none
  ""                               => none
  "-3"                             => none
  "+3"                             => none
  " 3"                             => none
  "3\n"                            => none
  "2.5"                            => none
  "1e3"                            => none
  "1_000"                          => none
  "0x10"                           => none
  "٣"                              => none
  "horse"                          => none
}
