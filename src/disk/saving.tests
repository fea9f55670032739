import system { FakeDisk }
import unix { FakeProcess, FileControl, FileInfo }

test "a failure to close the new index, once it's in place, says that it was replaced"
    with Fs, Disk, FileInfo, FileControl = FakeDisk.new() {
  io.save("index", "previous")
  Disk.close.answer_next(:failed(:other))
  expect save("index", Order { seed: 1, formula_count: 0 }, false) fails LateFailure.replaced(_)
  expect io.read("index") != "previous".bytes
}

// A second name for that index would be its owner's too, so the build couldn't remove it again.
test "in a sticky folder, a build that may not replace the index is refused before it keeps anything"
    with Fs, Disk, FileInfo, FileControl = FakeDisk.new(), Process = FakeProcess.new() {
  (user, may_replace) = each((1002, false), (1001, true), (1000, true), (0, true))
  io.make_folders("shelf")
  io.save("shelf/index", "previous")
  file_details.chmod("shelf/index", 0o666)
  file_details.chown("shelf/index", 1001, 0)
  file_details.chmod("shelf", 0o1770)
  file_details.chown("shelf", 1000, 0)
  Process.own_user = user

  order = Order { seed: 1, formula_count: 0 }
  if may_replace {
    expect save("shelf/index", order, true).has_kept_previous
  } else {
    expect save("shelf/index", order, true) fails io.Error { reason: :denied, .. }
    expect io.list_names("shelf") == [".fragrance-lock-1", "index"]
    expect io.read("shelf/index") == "previous".bytes
  }
}
