// Returns `text` with each value of this place decoded, and in angle brackets.
fn shown(place: Place, part: Part, text: Str) -> Text {
  var result = "", done = 0
  for site in NamedPlace { label: "key", place }.sites(part, text) {
    result.add("{text[done..site.start]}<{site.text else "not text"}>")
    done = site.end
  }

  result + text[done..]
}

fn in_header(name: Str, header: Str, text: Str) -> Text {
  shown(:header(name), :header(header), text)
}

test in_header {
  "X-Api-Key", "x-api-KEY", " \tk9 Qz "                      => " \t<k9 Qz> "
  "x-api-key", "x-api-key-2", "k9Qz"                         => "k9Qz"
  "x-api-key", "x-api-key", `"k9%51z"`                       => `<"k9%51z">`
  "x-api-key", "x-api-key", "  "                             => "  "
  "authorization", "Authorization", " Bearer \t tok "        => " Bearer \t <tok> "
  "proxy-authorization", "Proxy-Authorization", "Basic YQ==" => "Basic <YQ==>"
  "authorization", "authorization", "AWS4-HMAC a=1, b=2"     => "AWS4-HMAC <a=1, b=2>"
  "authorization", "authorization", "tok-123 "               => "<tok-123> "
  "authorization", "authorization", "key=a, sig=b"           => "<key=a, sig=b>"
  "authorization", "authorization", ""                       => ""
}

fn in_cookie(header: Str, text: Str) -> Text { shown(:cookie("sid"), :header(header), text) }

test in_cookie {
  "Cookie", "lang=en; sid=a=b;sid = c ; x=1"  => "lang=en; sid=<a=b>;sid = <c> ; x=1"
  "cookie", "SID=a; xsid=b; sid2=c; x=sid=d"  => "SID=a; xsid=b; sid2=c; x=sid=d"
  "cookie", `sid="a"; sid="; sid="b; sid=%41` => `sid="<a>"; sid=<">; sid=<"b>; sid=<%41>`
  "cookie", `sid; sid=; sid="";;`             => `sid; sid=; sid="";;`
  "Set-Cookie", "sid=é; sid=b; Path=/"        => "sid=<é>; sid=b; Path=/"
  "set-cookie", "theme=dark; sid=b"           => "theme=dark; sid=b"
  "x-cookie", "sid=a"                         => "sid=a"
}

fn in_url(name: Str, url: Str) -> Text { shown(:parameter(name), :url, url) }

test in_url {
  "code", "/?code=a&x=1&code=b=c#code=d&code=e" => "/?code=<a>&x=1&code=<b=c>#code=<d>&code=<e>"
  "code", "/a&code=b/code=c"                    => "/a&code=b/code=c"
  "code", "/?zipcode=a&Code=b&code2=c&x=code=d" => "/?zipcode=a&Code=b&code2=c&x=code=d"
  "code", "/?code&code=&&#"                     => "/?code&code=&&#"
  "code", "/?code=a?b#code=c?d#e"               => "/?code=<a?b>#code=<c?d#e>"
  "code", "/?next=/a?code=b#next=/a?code=c"     => "/?next=/a?code=b#next=/a?code=<c>"
  "code", "/#code=a&x=?code=b&code=c&y=?code=d" => "/#code=<a>&x=?code=<b>&code=<c>&y=?code=d"
  "code", "/#/callback?code=a"                  => "/#/callback?code=<a>"
  "code", "/?c%6fde=a+b%2B%c3%A9%4&code=%FF"    => "/?c%6fde=<a b+é%4>&code=<not text>"
  "a [b]", "/?a+%5Bb%5D=c&a%20[b]=d"            => "/?a+%5Bb%5D=<c>&a%20[b]=<d>"
  "a+b", "/?a+b=c&a%2Bb=d"                      => "/?a+b=c&a%2Bb=<d>"
}

test "a request line has parameters only in its URL" {
  expect shown(:parameter("code"), :request_line(9), "M?code=a /?code=b") == "M?code=a /?code=<b>"
  expect shown(:parameter("code"), :other, "/?code=a") == "/?code=a"
}

test "the only header with parameters is location" {
  expect shown(:parameter("code"), :header("Location"), " /?code=a ") == " /?code=<a> "
  expect shown(:parameter("code"), :header("referer"), "/?code=a") == "/?code=a"
}

fn in_body(headers: [(Text, Text)]) -> Text {
  shown(:parameter("code"), Part.of_body(headers, "code=a#b"), "code=a#b")
}

test in_body {
  []                               => "code=<a#b>"
  [("accept", "text/plain")]       => "code=<a#b>"
  [("Content-Type", " Application/X-WWW-Form-Urlencoded ; a=b")] => "code=<a#b>"
  [("Content-Type", "text/plain")] => "code=a#b"
  [("content-type", "application/x-www-form-urlencoded2")] => "code=a#b"
}

fn in_json(text: Str) -> Text { shown(:json_field("k"), :body(false), text) }

test in_json {
  `{"k":"a","x":[{"k" : "b"}]}`              => `{"k":"<a>","x":[{"k" : "<b>"}]}`
  "cb(\"k\"\r\n:\t1);"                       => "cb(\"k\"\r\n:\t<1>);"
  `"k":"a\"\\","k":"\/\u00e9\ud83d\ude00\q"` => `"k":"<a"\>","k":"</é😀\q>"`
  `"k":"a\ud83d","k":"\uDE00","k":"\\ud83d"` => `"k":"<not text>","k":"<not text>","k":"<\ud83d>"`
  `"k":-1.50e+3,"k":007,"k":2E9}`            => `"k":<-1.50e+3>,"k":<007>,"k":<2E9>}`
  `"k":1.,"k":2e,"k":3e-`                    => `"k":<1>.,"k":<2>e,"k":<3>e-`
  `"k"k":1`                                  => `"k"k":<1>`
}

test "a field with anything else, or another name, is left alone" {
  text = each(
    `"k":null,"k":true,"k":["a"],"k":{"a":1},"k":"","k":-,"k":+1,"k":.5`,
    `"K":1,"kk":1,k:1,'k':1,["k","a"],"k" "a"`,
    `"{\"k\":\"a\"}"`,
    `"k":"a\"`,
    `"k":"a\`,
    `"k":`,
    `"k"`,
  )

  expect in_json(text) == text
  expect shown(:json_field("k"), each(Part.url, :header("x")), `"k":1`) == `"k":1`
}
