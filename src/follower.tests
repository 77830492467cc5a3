import system { FakeDisk }

with Fs, Disk, FileInfo, FileControl = FakeDisk.new()

fn write(text: Str) { Fs.files["bar.log"] = copy text.bytes }

fn Follower.new_lines(edit self) -> List<Text> {
  @poll("bar.log").lines.map(line => line.utf8_lossy())
}

test "each line is given once, when it's whole" {
  var follower = Follower.new()
  write("1 1.400\n2 1.4")
  expect follower.new_lines() == ["1 1.400"]
  expect follower.new_lines().is_empty()
  write("1 1.400\n2 1.402\n\n")
  expect follower.new_lines() == ["2 1.402", ""]
}

test "a rewritten log is read from its start, whatever its size" {
  var follower = Follower.new()
  write("old one\nold t")
  expect not follower.poll("bar.log").is_rewritten
  write(each("new\n", "new\nand longer than it was"))
  expect follower.poll("bar.log") == News { lines: [copy "new".bytes], is_rewritten: true }
}

test "it carries on where it was after a failure" {
  var follower = Follower.new()
  expect follower.new_lines() fails io.Error { reason: :missing, .. }
  write("one\n")
  expect follower.new_lines() == ["one"]
  Fs.denied = ["bar.log"]
  expect follower.new_lines() fails io.Error { reason: :denied, .. }
  Fs.denied = []
  write("one\ntwo\n")
  expect follower.new_lines() == ["two"]
}

test "a folder isn't a log" {
  var follower = Follower.new()
  io.make_folders("bar.log")
  expect follower.new_lines() fails io.Error { reason: :is_folder, .. }
}

test "a huge line is read in pieces and cut off" {
  var follower = Follower.new()
  write("x".repeat(piece_bytes + 1) + "\nnext\n")
  expect follower.poll("bar.log") == News { has_more: true }
  expect follower.new_lines() == ["x".repeat(max_line_bytes), "next"]
}

test "it doesn't matter where the writes were cut" (lines: List<u16>, cuts: List<u8>) {
  expected = lines.map(number => "{number}")
  text = expected.map(line => line + "\n").join("")
  var follower = Follower.new(), found = List<Text>()
  for cut in cuts.sorted() {
    write(text.first_bytes(cut))
    found.append(follower.new_lines())
  }

  write(text)
  expect found + follower.new_lines() == expected
}
