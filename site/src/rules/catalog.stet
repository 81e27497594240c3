// The hire firm's catalog. Every product and price is invented. Prices are whole pounds for the
// festival, speeds are in Mbit/s, and levels are in dB or dBm.
import json { Json }

// `wavelength` is in millimetres. `crowd_noise` is what phones add right beside a crowd.
pub table Band | label: Str | megahertz: Int | wavelength: Int | crowd_noise: Int {
  low          | "2.4 GHz"  | 2400           | 125             | 24
  middle       | "5.8 GHz"  | 5800           | 52              | 16
  high         | "24 GHz"   | 24_000         | 13              | 0
}

// Each wavelength is the speed of light over the frequency, rounded up, which fattens the oval.
claim every band: Band {
  (band.wavelength - 1) * band.megahertz < 299_793 <= band.wavelength * band.megahertz
}

// `noise` is the hiss that a radio hears in an empty field.
pub table Radio | label: Str  | band: Band | power: Int | noise: Int | speed: Int | price: Int {
  sparrow       | "Sparrow 2" | :low       | 14         | -92        | 60         | 25
  rook          | "Rook 2"    | :low       | 22         | -94        | 120        | 55
  wren          | "Wren 5"    | :middle    | 8          | -90        | 200        | 45
  kestrel       | "Kestrel 5" | :middle    | 20         | -92        | 400        | 110
  swift         | "Swift 24"  | :high      | 4          | -82        | 900        | 320
}

pub table Antenna | label: Str       | price: Int {
  coaster         | "Coaster patch"  | 10
  tea_tray        | "Tea Tray panel" | 30
  cymbal          | "Cymbal dish"    | 75
}

// An antenna of a given size focuses shorter waves more tightly.
pub table gain(antenna: Antenna, band: Band) -> Int {
  :coaster  | :low    => 5
  :coaster  | :middle => 9
  :coaster  | :high   => 17
  :tea_tray | :low    => 10
  :tea_tray | :middle => 15
  :tea_tray | :high   => 25
  :cymbal   | :low    => 16
  :cymbal   | :middle => 23
  :cymbal   | :high   => 35
}

// `reach` is the highest that a mast can hold an antenna, in centimetres.
pub table Mast | label: Str              | reach: Int | price: Int {
  tripod       | "Toadstool tripod"      | 400        | 20
  pole         | "Maypole guyed mast"    | 800        | 35
  pump_up      | "Beanstalk pump-up"     | 1200       | 160
  tower        | "Giraffe trailer tower" | 1800       | 420
}

// `limit` is the longest run that a cable allows, in metres, and `price` is for one metre.
pub table Cable | label: Str         | limit: Int | speed: Int | price: Int {
  bootlace      | "Bootlace light"   | 40         | 100        | 1
  mudlark       | "Mudlark armoured" | 90         | 1000       | 2
  glowworm      | "Glowworm fibre"   | 250        | 1000       | 3
}

pub Radio is Json
pub Antenna is Json
pub Mast is Json
pub Cable is Json
