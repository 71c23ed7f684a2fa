import system

fn process(process_id: Int, parent_id: Int, name: [u8] = "db") -> Status {
  Status { name, process_id, parent_id, table_bytes: 0 }
}

// Ids wrap around, so a child's may be lower than its parent's.
fn running() -> List<Status> {
  [
    process(1, 0, "init"),
    process(3, 9, "helper"),
    process(8, 1),
    process(9, 8),
    process(20, 1, "a-very-long-nam"),
  ]
}

test "each process is chosen once, however it's named" {
  expect select(running(), [9, 9], ["db"], false).keys() == [9, 8]
}

test "children include grandchildren, and not parents or siblings" {
  expect select(running(), [8], [], true).keys() == [8, 9, 3]
  expect select(running(), [], ["helper"], true).keys() == [3]
}

test "a name has to match whole, as far as the kernel keeps it" {
  expect select(running(), [], ["d", "a-very-long-name"], false).keys() == [20]
}

test "a name needn't be UTF-8" {
  bytes: List<u8> = ['d', 0xe9, 'p', 0xf4, 't']
  expect is_named(process(2, 1, bytes), system.decode_file_name(bytes))
}

test "reused ids that make a cycle of parents don't loop" {
  expect select([process(2, 3), process(3, 2)], [2], [], true).keys() == [2, 3]
}
