test covering {
  0, 1, 512     => Span { start: 0, end: 1 }
  0, 512, 512   => Span { start: 0, end: 1 }
  511, 513, 512 => Span { start: 0, end: 2 }
  512, 513, 512 => Span { start: 1, end: 2 }
}
