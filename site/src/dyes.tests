import ./fixtures { contrast }

test "each grade has less contrast than the one before" {
  dye = each(Dye.all)
  grade = each(1..=6)
  (coarse, fine) = (dye.yarns(grade), dye.yarns(grade + 1))
  expect contrast(fine.weft, fine.warp) < contrast(coarse.weft, coarse.warp)
  expect contrast(fine.binding, fine.warp) < contrast(coarse.binding, coarse.warp)
}

test "even in the finest cloth the weft is lighter than the warp, so that no crossing is hidden" {
  yarns = each(Dye.all).yarns(7)
  expect contrast(yarns.weft, yarns.warp) > 1.4
  expect contrast(yarns.binding, yarns.warp) > 1.25
}
