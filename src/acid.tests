fn shares_at(pkas: [F64], ph: F64) -> List<F64> {
  Solute(Acid { concentration: 0.1, pkas }).shares(from_p_scale(ph))
}

fn are_near(shares: [F64], expected: [F64]) -> Bool {
  shares.size == expected.size and every k, share in shares { share.is_near(expected[k], 1e-12) }
}

test "an acid is half dissociated at its pKa, and ten to one a unit above it" {
  expect shares_at([4.76], 4.76) == [0.5, 0.5]
  expect are_near(shares_at([4.76], 5.76), [1.0 / 11.0, 10.0 / 11.0])
}

test "the forms go from the most protons to the fewest" {
  expect are_near(shares_at([3.0, 4.0], 3.0), [10.0 / 21.0, 10.0 / 21.0, 1.0 / 21.0])
  expect are_near(shares_at([3.0, 4.0], 5.0), [1.0 / 1101.0, 100.0 / 1101.0, 1000.0 / 1101.0])
}

test "constants that a double can't hold still give shares" {
  ph = each(-3.0, 7.0, 17.0)
  expect shares_at([-1e300, ph, 1e300], ph) == [0.0, 0.5, 0.5, 0.0]
}

test "an acid with hundreds of protons doesn't overflow" {
  shares = shares_at(List.filled(400, 2.0), 12.0)
  expect shares[400].is_near(1.0, 1e-9) and shares[0] == 0.0
}

test "Kas that rounding has swapped still give even shares" {
  hydrogen = 1e-7
  solute = Solute { concentration: 0.1, kas: [hydrogen.nextafter(0.0), hydrogen.nextafter(1.0)] }
  expect are_near(solute.shares(hydrogen), [1.0 / 3.0; 3])
}

test "a million forms that are equally common sum to one" {
  shares = shares_at(List.filled(999_999, 7.0), 7.0)
  expect shares.all(share => share == 1e-6)
  expect shares.sum().is_near(1.0, 1e-9)
}

test "shares sum to one" (hundredths: List<i16>, level: u8) {
  shares = shares_at(hundredths.sorted().map(n => F64(n) / 100.0), F64(level) / 13.0 - 3.0)
  expect shares.sum().is_near(1.0, 1e-12)
  expect shares.all(share => 0.0 <= share <= 1.0)
}
