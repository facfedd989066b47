// Constants and checks for the scripts in this folder, and for the tests in tests/.

pub const large_tree = 200_000
pub const lowest_threshold = -F64.infinity()

pub data Mismatch { what: Text }

pub Mismatch is Shown {
  fn text(self) -> Text { "wrong result: {@what}" }
}

pub fn verify(is_right: Bool, what: Str) {
  if not is_right { fail Mismatch { what } }
}
