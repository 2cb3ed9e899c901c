import codec
import sha256 { sha256 }
import ./cave { Cave }

test cave_of_link {
  "1"                              => 1
  "19"                             => 19
  "007"                            => 7
  "000000000000000000000000000019" => 19
  "1000000"                        => 1_000_000
  "0"                              => none
  "1000001"                        => none
  "99999999999999999999999"        => none
  "18446744073709551617"           => none
  ""                               => none
  "-3"                             => none
  "+3"                             => none
  " 3"                             => none
  "3\n"                            => none
  "2.5"                            => none
  "1e3"                            => none
  "1_000"                          => none
  "0x10"                           => none
  "٣"                              => none
  "horse"                          => none
}

// Every cell of the wall, whose grooves are the animals.
fn fingerprint_of_wall(number: Int) -> Text {
  wall = Cave(number).wall
  var bytes = concat([wall.tones, wall.stains])
  for height in wall.heights { bytes.put_le32(u32.wrap(height)) }
  codec.hex(sha256(bytes)[..8])
}

// People have sent links to these caves, so never edit a row.
test "a link still leads to the wall that it did" {
  set_time_limit(120s)
  (number, fingerprint) = each((19, "b27766951422891e"), (1_000_000, "3d528c5a1051051b"))
  expect fingerprint_of_wall(number) == fingerprint
}

test "a link still leads to the first animal that it did" {
  set_time_limit(120s)
  firsts = [19, 20, 7, 1_000_000].map(number => copy Cave(number).animals[0])
  expect firsts.map(it => "{it.kind.title}")
    == ["Walking horse", "Grazing mare", "Galloping horse", "Walking horse"]
  expect not firsts[0].pose.faces_right and not firsts[2].pose.faces_right
}
