import vectors { vec2 }

// The true shape is 10 wide, and lies at an angle of 10.
fn judged(true_length: F64, length: F64, width: F64, angle: F64) -> List<Flaw> {
  truth = Oval { center: vec2(0.0, 0.0), length: true_length, width: 10.0, angle: 10.0 }
  flaws_of(
    Shape { tissue: :vein, oval: Oval { ..truth, length, width, angle } },
    Section { tissue: :vein, source: :mass, outline: [], oval: truth },
  )
}

// Each pair of rows is just inside a tolerance, and then just outside it.
test judged {
  10.0, 6.7, 6.7, 0.0     => []
  10.0, 6.6, 6.6, 0.0     => [:too_small]
  10.0, 14.9, 14.9, 0.0   => []
  10.0, 15.1, 15.1, 0.0   => [:too_large]
  10.0, 14.9, 10.0, 0.0   => []
  10.0, 15.1, 10.0, 0.0   => [:too_long]
  12.9, 10.0, 10.0, 0.0   => []
  13.1, 10.0, 10.0, 0.0   => [:too_round]
  20.0, 20.0, 10.0, 39.9  => []
  20.0, 20.0, 10.0, 40.1  => [:wrong_way]
  20.0, 20.0, 10.0, 160.1 => []
  20.0, 20.0, 10.0, 159.9 => [:wrong_way]
  20.0, 10.0, 20.0, 129.9 => []
  20.0, 10.0, 20.0, 130.1 => [:wrong_way]
}
