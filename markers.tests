test is_marker {
  "__SCRUBBED_a__", "a"                           => true
  "__SCRUBBED_other__", "a"                       => true
  "__SCRUBBED_a__x", "a"                          => false
  "__SCRUBBED_a b__", "a"                         => false
  "__SCRUBBED___", "a"                            => false
  "__SCRUBBED_a____SCRUBBED_b__", "a"             => false
  "__SCRUBBED___SCRUBBED_a____", "__SCRUBBED_a__" => true
}
