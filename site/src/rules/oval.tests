test "an oval is found again from its outline" (angle: u8, extra: u8, is_backward: Bool) {
  oval = Oval {
    center: vec2(-20.0, 7.0),
    length: 11.0 + F64(extra) / 8.0,
    width: 10.0,
    angle: F64(angle),
  }

  var outline = List.filled_by(180, i => {
    on_rim = heading(F64(i) * 2.0) * vec2(oval.length, oval.width) / 2.0
    oval.center + on_rim.rotate(heading(oval.angle))
  })

  if is_backward { outline.reverse() }

  fitted = Oval.fitted_to(outline) else panic("no oval")
  expect (fitted.center - oval.center).length() < 0.01
  expect fitted.length.is_near(oval.length, 0.01) and fitted.width.is_near(10.0, 0.01)
  expect fitted.turn_from(oval) < 0.01
}

test "a dot, a line and a figure of eight aren't ovals" {
  expect Oval.fitted_to([]) is none
  expect Oval.fitted_to([vec2(0.0, 0.0), vec2(9.0, 9.0), vec2(20.0, 20.0)]) is none
  expect Oval.fitted_to([vec2(0.0, 0.0), vec2(20.0, 11.0), vec2(20.0, 0.0), vec2(0.0, 10.0)])
    is none
}

test "an oval is the same whichever way across is called its length" {
  tall = Oval { center: vec2(0.0, 0.0), length: 10.0, width: 40.0 }
  turned = Oval { ..tall, length: 40.0, width: 10.0, angle: -90.0 }
  expect tall.turn_from(turned) == 0.0 and tall.elongation() == 4.0 and tall.size() == 20.0
  for oval in [tall, turned] {
    expect oval.contains(vec2(0.0, 19.0)) and not oval.contains(vec2(6.0, 0.0))
  }
}
