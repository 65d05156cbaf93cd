// Why a call was refused.

// A case about an item holds its index, and one about an array's size holds the size that's needed.
// Cast that to size_t. It's SIZE_MAX if no size is large enough.
pub type Problem =
  | bad_sample_volume
  | bad_base_concentration
  | bad_steep_slope
  | bad_acid_concentration(Size)
  | bad_pkas(Size)
  | too_much_acid
  | bad_volume(Size)
  | wrong_ph_size(Int)
  | wrong_shares_size(Int)
  | wrong_is_steep_size(Int)
  | bad_dye
  | looks_like_ka(Size)
  | bad_protons_removed(Size)
  | runs_backward
  | bad_flask_base
  | bad_burette_acid
  // This holds how many endpoints there are.
  | bad_endpoint(Size)
  | bad_shelf_dye(Size)

pub Problem is Shown {
  fn text(self) -> Text { @message() }
}

// Says what's wrong, in words to show to the lecturer. The text has NO ZERO BYTE after it, so in C,
// print it with `%.*s` and its size, and never with `puts` or `%s`. For those, use `write_message`.
export fn Problem.message(self) -> Text {
  claim never panics
  claim terminates

  match self {
    :bad_sample_volume => "sample_ml must be from 1e-100 to 1e100"
    :bad_base_concentration => "base_concentration must be from 1e-100 to 100 mol/L"
    :bad_steep_slope => "steep_slope must be from 1e-100 to 1e100 pH per mL"
    :bad_acid_concentration(at) => "acids[{at}].concentration must be finite, and 0 or more"
    :bad_pkas(at) => "acids[{at}].pkas must be one or more finite numbers, from the lowest up"
    :too_much_acid => "the acids must have at most 100 mol/L of protons between them"
    :bad_volume(at) => "volumes_ml[{at}] must be finite, and 0 or more"
    :wrong_ph_size(needed) => "ph must have a size of {to_size_t(needed)}"
    :wrong_shares_size(needed) => "shares must have a size of {to_size_t(needed)}"
    :wrong_is_steep_size(needed) => "is_steep must have a size of {to_size_t(needed)}"
    :bad_dye => "a dye must have a finite range, with low_ph at most high_ph"
    :looks_like_ka(at) =>
      "acids[{at}].pkas has a number that looks like a Ka, but pKa = -log10(Ka) is wanted"
    :bad_protons_removed(at) => "acids[{at}].protons_removed must be from 0 to its number of pKas"
    :runs_backward =>
      "the pH would run backward, so use a stronger burette, a weaker flask or the other liquid"
    :bad_flask_base =>
      "flask_base must be 0 or more, and at most 100 mol/L together with the acids' protons"
    :bad_burette_acid =>
      "burette_acid must be 0, or else from 1e-100 to 100 mol/L with a base_concentration of 0"
    :bad_endpoint(0) => "there's no endpoint to ask about, so change the flask or the liquid"
    :bad_endpoint(1) => "endpoint must be 0, since there's only one"
    :bad_endpoint(count) => "endpoint must be from 0 to {count - 1}"
    :bad_shelf_dye(at) => "shelf[{at}] must have a finite range, with low_ph at most high_ph"
  }
}

// This many bytes hold any refusal's words, with their zero byte.
export const message_room = 128

// Writes `message` into `room` as a C string, which ends in a zero byte, and returns how many bytes
// that needs. If the room is smaller it gets an empty string, since words that were cut short could
// give a wrong number. A room with a size of 0 is left alone.
export fn Problem.write_message(self, edit room: [u8]) -> Int {
  claim never panics
  claim terminates
  claim result == @message().size + 1
  claim result <= message_room
  claim if result <= room.size {
    room == @message().bytes + [0] + (old room)[result..]
  } else {
    room.is_empty() or room == [0] + (old room)[1..]
  }

  words = @message()
  if words.size < room.size {
    room[..words.size].copy_from(words.bytes)
    room[words.size] = 0
  } else if not room.is_empty() {
    room[0] = 0
  }

  words.size + 1
}

// A wrong count can be any size_t, but callers know a Problem's fields as int64_t. So a field holds
// the size's 64 bits, and none is lost.
pub fn from_size_t(size: u64) -> Int { Int.wrap(size) }

fn to_size_t(field: Int) -> u64 { u64.wrap(field) }
