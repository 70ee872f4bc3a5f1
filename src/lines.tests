test from_line {
  "", 1           => ""
  "a\r\n\r\nb", 2 => "\r\nb"
  "a\r\n\r\nb", 3 => "b"
  "a\n", 2        => none
  "a", 2          => none
}
