test to_milliseconds {
  "0"                         => 0
  "-0.000"                    => 0
  "12"                        => 12_000
  "1.005"                     => 1005
  "0.2996"                    => 300
  "0.29949999999999999999999" => 299
  "0.5005"                    => 501
  "-0.5005"                   => -501
  "0.0005"                    => 1
  "0.00049"                   => 0
  "0.00009"                   => 0
  "0.9995"                    => 1000
  "+.5"                       => 500
  "5."                        => 5000
  "1.5E2"                     => 150_000
  "15e-4"                     => 2
  "0000000000000000000000001" => 1000
  "1e-99999999999999999999"   => 0
  "0e99999999999999999999"    => 0
  "9007199254740.993"         => 9_007_199_254_740_993
  "9223372036854775.8074"     => Int.max_value()
  "-9223372036854775.8084"    => Int.min_value()
  "9223372036854775.8075"     => none
  "-9223372036854775.8085"    => none
  "1e17"                      => none
  "1e99999999999999999999"    => none
  ""                          => none
  "."                         => none
  "1s"                        => none
  "inf"                       => none
  "nan"                       => none
}

test to_seconds {
  0    => "0.000"
  -5   => "-0.005"
  1005 => "1.005"
}

test "every position is read back exactly" (position: Int) {
  expect to_milliseconds(to_seconds(position)) == position
}

test "a time in microseconds goes to the nearest millisecond" {
  for micros in -3000..=3000 {
    expect to_milliseconds("{micros}e-6") == micros.sign() * ((micros.abs() + 500) / 1000)
  }
}
