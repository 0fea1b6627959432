import vectors { vec3 }
import ./marking { mark, model_drawing }
import ./samples { ball, circle, ellipse, series_of, slanted_duct, two_tubes }

fn said_of(drawing: [Shape]) -> List<Text> {
  report = mark(slanted_duct(), drawing)
  [headline(report)]
    + remarks(report).map(remark => "{remark.number} {remark.title}: {remark.words}")
}

test "each flaw is explained with its measurements" {
  expect said_of([circle(:duct, 0.0, 0.0)])[1]
    == "1 Duct: Too round. A 60° slant stretches it to 20 by 10 mm."
  expect said_of([ellipse(:duct, -12.0, 5.0, 20.0, 10.0)])[1]
    == "1 Duct: Yours is 13 mm out, too far left."
  expect said_of([ellipse(:duct, 9.0, 12.0, 20.0, 10.0)])[1]
    == "1 Duct: Yours is 15 mm out, too far down."
  expect said_of([ellipse(:duct, 0.0, 0.0, 20.0, 10.0, angle: 160.0)])[1]
    == "1 Duct: Your oval is turned 70° from the true one."
  expect said_of([ellipse(:duct, 0.0, 0.0, 50.0, 10.0)])[1]
    == "1 Duct: Too stretched. It’s 20 by 10 mm. Too large."
  expect said_of([ellipse(:vein, 0.0, 0.0, 10.0, 5.0)])[1]
    == "1 Duct: You labeled it “vein”. Too small."
}

// These go up by tenths, and keep off the halves, where rounding could go either way.
test "a distance is to the nearest millimeter, but always over the 10 that's allowed" {
  hundredths = 1001 + each(0..100) * 10
  figure = max((hundredths + 50) / 100, 11)
  expect said_of([ellipse(:duct, F64(hundredths) / 100.0, 0.0, 20.0, 10.0)])[1]
    == "1 Duct: Yours is {figure} mm out, too far right."
}

test "a turn is to the nearest degree, but always over the 30 that's allowed" {
  hundredths = 3001 + each(0..100) * 10
  figure = max((hundredths + 50) / 100, 31)
  expect said_of([ellipse(:duct, 0.0, 0.0, 20.0, 10.0, angle: 90.0 - F64(hundredths) / 100.0)])[1]
    == "1 Duct: Your oval is turned {figure}° from the true one."
}

test "missed and extra shapes are counted" {
  expect said_of([]) == ["0 of 1 right", "1 Duct: Missed. The plane meets the duct in 1 place."]
  expect said_of([ellipse(:duct, 30.0, 0.0, 20.0, 10.0), ellipse(:duct, 0.0, 0.0, 20.0, 10.0)]) == [
    "1 of 1 right, and 1 extra",
    "1 Duct: Well seen.",
    "2 Extra duct: The plane meets the duct in just 1 place.",
  ]
}

test "a gland that the next slice has left behind is still a label, and is extra" {
  [first, next, ..] =
    series_of(two_tubes(masses: [ball(vec3(0.0, 9.0, -25.0), 15.0)])) else panic("no next slice")
  expect next.specimen.tissues().has(:gland)

  report = mark(next, model_drawing(next) + [model_drawing(first)[2]])
  expect headline(report) == "2 of 2 right, and 1 extra"
  expect remarks(report)[2].words == "The plane doesn't meet the gland at all."
}
