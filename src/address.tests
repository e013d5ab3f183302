fn resolved(base: Str, reference: Str) -> Text? {
  resolve(base, reference).map(target => "{target.address} {target.fragment}")
}

expect resolved("https://x.test/a/b.json", "../c.json#/d") == "https://x.test/c.json /d"
expect resolved("file:///a/b.json", "my file.json") == "file:///a/my%20file.json "
expect resolved("urn:example:a", "#/a%20b") == "urn:example:a /a b"
expect resolved("urn:example:a", "#/50%") == "urn:example:a /50%"
expect resolved("https://x.test/a?v=1", "") == "https://x.test/a?v=1 "
expect resolved("https://x.test/a", "urn:example:b#c") == "urn:example:b c"
expect resolved("https://x.test/a", "http://[") is none

expect parse("HTTPS://X.test/a/../b#c") == Target { address: "https://x.test/b", fragment: "c" }
expect parse("file:///a/é b.json")?.address == "file:///a/%C3%A9%20b.json"
expect parse(each("", "#a", "a.json", "/a.json", "//x.test/a")) is none
