// How the page puts its figures and findings into words.

// Centimetres are shown only when there are some, so that nothing is rounded into looking fine.
pub fn metres(centimetres: Int) -> Text {
  "{(F64(centimetres) / 100.0).to_fixed(if centimetres % 10 == 0 { 1 } else { 2 })} m"
}

expect metres(600) == "6.0 m" and metres(4) == "0.04 m"
