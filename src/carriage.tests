import ./samples { SampleTree, grown }

test "no wood sticks out of the bounds" (sample: SampleTree, turn: Bearing) {
  grain = sample.grain()
  carriage = Carriage(grain, turn)
  for side in Side.all {
    outward = carriage.toward(side)
    face = outward * units.to_float(carriage.bounds.face(side))
    for across in -120..=120 by 4 {
      for height in 0..=400 by 8 {
        place = Vec3.of(face + outward.perpendicular() * F64(across), F64(height))
        expect grain.at(place) is :air | :bark(_)
      }
    }
  }
}

test "turning the log brings its wide side to the bottom" {
  grain = grown("length 500\nlean 15 toward 90\nrings 25 25 25 25")
  level = Carriage(grain, 0).bounds
  turned = Carriage(grain, 90).bounds
  expect 130 < level.right < 155 and 70 < level.left < 85
  expect turned
    == Block { top: level.left, right: level.top, bottom: level.right, left: level.bottom }
}
