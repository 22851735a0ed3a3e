// This is WCAG's measure, where 1 means that two colors are equally light.
fn contrast(light: Rgb, dark: Rgb) -> F64 { (luminance(light) + 0.05) / (luminance(dark) + 0.05) }

fn luminance(color: Rgb) -> F64 {
  0.2126 * linear(color.red) + 0.7152 * linear(color.green) + 0.0722 * linear(color.blue)
}

fn linear(channel: Int) -> F64 { ((F64(channel) / 255.0 + 0.055) / 1.055).pow(2.4) }

test "each grade has less contrast than the one before" {
  dye = each(Dye.all)
  grade = each(1..=6)
  (coarse, fine) = (dye.yarns(grade), dye.yarns(grade + 1))
  expect contrast(fine.weft, fine.warp) < contrast(coarse.weft, coarse.warp)
  expect contrast(fine.binding, fine.warp) < contrast(coarse.binding, coarse.warp)
}

test "even in the finest cloth the weft is lighter than the warp, so that no crossing is hidden" {
  yarns = each(Dye.all).yarns(7)
  expect contrast(yarns.weft, yarns.warp) > 1.4
  expect contrast(yarns.binding, yarns.warp) > 1.25
}
