import ./scrubber { scrubber_of }

fn scrubbed(value: Str, text: Str) -> Text {
  scrubber_of([("key", value)]).scrub(text).replace("__SCRUBBED_key__", "#")
}

// Percent-encoding, as different encoders write it.
test scrubbed {
  "a/b c+d", "?q=a%2fb%20c%2bd&r=%20"   => "?q=#&r=%20"
  "a/b c+d", "/a/b%20c+d/"              => "/#/"
  "a/b c+d", "q=x+a%2Fb+c%2Bd+y"        => "q=x+#+y"
  "a/b c+d", "%61%2F%62%20%63%2B%64"    => "#"
  "a/b c+d", "next=a%252Fb%2520c%252Bd" => "next=#"
  "100%25", "100%2525 100%25"           => "# #"
  "ab cd", "%ab%20cd"                   => "%#"
  "a/b c+d", "a%2Fb%20c%20d"            => "a%2Fb%20c%20d"
}

// JSON's escapes.
test scrubbed {
  `a/"b"&\`, `{"k":"a\/\"b\"\u0026\\","n":"\n"}` => `{"k":"#","n":"\n"}`
  "é😀", `"\u00e9\ud83d\ude00"`                  => `"#"`
  "a/b c", `"https:\/\/x.test\/?k=a\/b%20c"`     => `"https:\/\/x.test\/?k=#"`
}
