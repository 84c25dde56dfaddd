import ./helpers { table_of }

test "a layer joins itself only if the table says so" {
  joins = table_of([("road", "road"), ("road", "path")])
  expect joins.groups(["road", "road"]) == [[0, 1]]
  expect joins.groups(["path", "path"]).is_empty()
  expect joins.conflicts(["path", "road", "path", "path"]) == [("path", "path")]
}

test "one segment joins nothing" {
  expect table_of([("road", "road")]).groups(["road"]).is_empty()
}

test "unrelated layers form separate groups" {
  joins = table_of([("road", "road"), ("rail", "rail")])
  layers: List<Text> = ["road", "rail", "pipe", "road", "rail"]
  expect joins.groups(layers).sorted() == [[0, 3], [1, 4]]
  expect joins.conflicts(layers) == [("pipe", "rail"), ("pipe", "road"), ("rail", "road")]
}

test "a chain of allowed joins is one group, and its ends still conflict" {
  joins = table_of([("a", "b"), ("c", "b"), ("c", "d")])
  expect joins.groups(["d", "a", "c", "b"]) == [[0, 1, 2, 3]]
  expect joins.conflicts(["c", "a", "b"]) == [("a", "c")]
}

test "groups and conflicts are listed in the byte order of their layers" {
  joins = table_of([("a", "z"), ("B", "B"), ("é", "é")])
  layers: List<Text> = ["é", "z", "B", "é", "a", "B"]
  expect joins.groups(layers) == [[2, 5], [1, 4], [0, 3]]
  expect joins.conflicts(layers) == [("B", "a"), ("B", "z"), ("B", "é"), ("a", "é"), ("z", "é")]
}
