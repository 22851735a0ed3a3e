// The colors of a sample's yarns. The weft fades toward the warp as the cloth gets finer.
import json { Json }
import ./grades { Grade, contrast_percent }

pub data Rgb { red: Int, green: Int, blue: Int }

pub table Dye | title: Str | warp: Int | weft: Int | binding: Int {
  indigo      | "indigo"   | 0x27437f  | 0xf4ecd8  | 0xf0b24a
  madder      | "madder"   | 0x8f2b2e  | 0xfbeedd  | 0xf3bd6b
  peacock     | "peacock"  | 0x0f5c63  | 0xf1f0dc  | 0xf3d56b
  mulberry    | "mulberry" | 0x5c2d63  | 0xf8eadf  | 0xf9a8b4
  henna       | "henna"    | 0x74401b  | 0xfaf0d8  | 0x9fe0d2
}

pub Dye is Json

// `binding` is the weft of the plain bands at the top and the bottom.
pub data Yarns { warp: Rgb, weft: Rgb, binding: Rgb }

pub fn Dye.yarns(self, grade: Grade) -> Yarns {
  warp = rgb(@warp)
  percent = contrast_percent(grade)
  Yarns {
    warp,
    weft: warp.toward(rgb(@weft), percent),
    binding: warp.toward(rgb(@binding), percent),
  }
}

fn rgb(hex: Int) -> Rgb {
  Rgb { red: hex >> 16, green: (hex >> 8) & 0xff, blue: hex & 0xff }
}

fn Rgb.toward(self, other: Rgb, percent: Int) -> Rgb {
  Rgb {
    red: @red + (other.red - @red) * percent / 100,
    green: @green + (other.green - @green) * percent / 100,
    blue: @blue + (other.blue - @blue) * percent / 100,
  }
}
