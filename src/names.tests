import ./model_ledger { matched_as }

test "a name's key is the model's" (name: Text) { expect key_of(name) == matched_as(name) }

test "each character up to the last of the spaces has the model's key, alone or inside a name" {
  for code in 0..=0x3000 {
    character = Char.of(u32(code)) else panic("it's a character")
    expect key_of("{character}") == matched_as("{character}")
    expect key_of("a{character}b") == matched_as("a{character}b")
  }
}
