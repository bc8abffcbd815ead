test spelled {
  "crème"             => "crème"
  "a\r\nb\t"          => "a\u{fffd}\u{fffd}b\u{fffd}"
  "\u{202e}a"         => "\u{fffd}a"
  "\u{200e}"          => ""
  "\u{61c} a \u{61c}" => " a "
}
