import codec

// This is what sha256sum prints for a file with the lines "a" and "b".
expect codec.hex(id_of(["a", "b"]))
  == "911169ddaaf146aff539f58c26c489af3b892dff0fe283c1c264c65ae5aa59a2"

expect id_of(["a", "b"]) != id_of(["b", "a"])
expect id_of(["ab", "c"]) != id_of(["a", "bc"])

test "positions are looked up in the list" {
  layout = Layout { checkpoints: [7, 0, 4] }
  expect layout.checkpoints_at([2, 0, 2]).list() == [4, 7]
  expect layout.checkpoints_at([]).is_empty()
  expect layout.checkpoints_at([0, 3]) fails :bad_position
}
