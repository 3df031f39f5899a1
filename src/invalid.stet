// Input that can't be used, with a message for the person who supplied it.
pub data Invalid { message: Text }

pub Invalid is Shown {
  fn text(self) -> Text { @message }
}

pub fn too_large() -> Invalid { Invalid { message: "a value is too large to work out" } }
