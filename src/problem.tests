fn shown(problem: Problem) -> Text { "{problem}" }

test shown {
  :bad_sample_volume         => "sample_ml must be from 1e-100 to 1e100"
  :bad_base_concentration    => "base_concentration must be from 1e-100 to 100 mol/L"
  :bad_steep_slope           => "steep_slope must be from 1e-100 to 1e100 pH per mL"
  :bad_acid_concentration(2) => "acids[2].concentration must be finite, and 0 or more"
  :bad_pkas(2)               => "acids[2].pkas must be one or more finite numbers, from the lowest up"
  :too_much_acid             => "the acids must have at most 100 mol/L of protons between them"
  :bad_volume(2)             => "volumes_ml[2] must be finite, and 0 or more"
  :wrong_ph_size(3)          => "ph must have a size of 3"
  :wrong_shares_size(6)      => "shares must have a size of 6"
  :wrong_is_steep_size(3)    => "is_steep must have a size of 3"
  :bad_dye                   => "a dye must have a finite range, with low_ph at most high_ph"
  :looks_like_ka(2)          => "acids[2].pkas has a number that looks like a Ka, but pKa = -log10(Ka) is wanted"
  :bad_protons_removed(2)    => "acids[2].protons_removed must be from 0 to its number of pKas"
  :runs_backward             => "the pH would run backward, so use a stronger burette, a weaker flask or the other liquid"
  :bad_flask_base            => "flask_base must be 0 or more, and at most 100 mol/L together with the acids' protons"
  :bad_burette_acid          => "burette_acid must be 0, or else from 1e-100 to 100 mol/L with a base_concentration of 0"
  :bad_endpoint(0)           => "there's no endpoint to ask about, so change the flask or the liquid"
  :bad_endpoint(1)           => "endpoint must be 0, since there's only one"
  :bad_endpoint(3)           => "endpoint must be from 0 to 2"
  :bad_shelf_dye(2)          => "shelf[2] must have a finite range, with low_ph at most high_ph"
}

test "a size that's needed is shown in full, however large" (size: u64) {
  expect shown(:wrong_ph_size(from_size_t(size))) == "ph must have a size of {size}"
}

test "a refusal is written whole with a zero byte, or else as an empty string" {
  problem = Problem.wrong_ph_size(65)
  var room = [u8('#'); 27]
  expect problem.write_message(edit room[..0]) == 26 and room.all(byte => byte == '#')
  expect problem.write_message(edit room[..25]) == 26 and room[..] == concat([[0], "#".repeat(26)])
  expect problem.write_message(edit room[..26]) == 26
  expect room[..] == concat(["ph must have a size of 65", [0], "#"])
}

test "any refusal fits in the room that's promised, with no zero byte of its own" (
  problem: Problem,
) {
  var room = [u8('#'); message_room]
  size = problem.write_message(edit room)
  expect room.find(0) == size - 1 and room[..size - 1] == shown(problem).bytes
}
