// Returns `text` with each value of this place decoded, and in angle brackets.
fn shown(place: Place, part: Part, text: Str) -> Text {
  var result = "", done = 0
  for site in NamedPlace { label: "key", place }.sites(part, text) {
    result.add("{text[done..site.start]}<{site.text else "not text"}>")
    done = site.end
  }

  result + text[done..]
}

fn in_header(name: Str, header: Str, text: Str) -> Text {
  shown(:header(name), :header(header), text)
}

test in_header {
  "X-Api-Key", "x-api-KEY", " \tk9 Qz "                      => " \t<k9 Qz> "
  "x-api-key", "x-api-key-2", "k9Qz"                         => "k9Qz"
  "x-api-key", "x-api-key", `"k9%51z"`                       => `<"k9%51z">`
  "x-api-key", "x-api-key", "  "                             => "  "
  "authorization", "Authorization", " Bearer \t tok "        => " Bearer \t <tok> "
  "proxy-authorization", "Proxy-Authorization", "Basic YQ==" => "Basic <YQ==>"
  "authorization", "authorization", "AWS4-HMAC a=1, b=2"     => "AWS4-HMAC <a=1, b=2>"
  "authorization", "authorization", "tok-123 "               => "<tok-123> "
  "authorization", "authorization", "key=a, sig=b"           => "<key=a, sig=b>"
  "authorization", "authorization", ""                       => ""
}

fn in_cookie(header: Str, text: Str) -> Text { shown(:cookie("sid"), :header(header), text) }

test in_cookie {
  "Cookie", "lang=en; sid=a=b;sid = c ; x=1"  => "lang=en; sid=<a=b>;sid = <c> ; x=1"
  "cookie", "SID=a; xsid=b; sid2=c; x=sid=d"  => "SID=a; xsid=b; sid2=c; x=sid=d"
  "cookie", `sid="a"; sid="; sid="b; sid=%41` => `sid="<a>"; sid=<">; sid=<"b>; sid=<%41>`
  "cookie", `sid; sid=; sid="";;`             => `sid; sid=; sid="";;`
  "Set-Cookie", "sid=é; sid=b; Path=/"        => "sid=<é>; sid=b; Path=/"
  "set-cookie", "theme=dark; sid=b"           => "theme=dark; sid=b"
  "x-cookie", "sid=a"                         => "sid=a"
}
