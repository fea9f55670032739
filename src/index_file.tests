import system { FakeDisk }
import unix { FileControl, FileInfo }

test "a failure to close the new index, once it's in place, says that it was replaced"
    with Fs, Disk, FileInfo, FileControl = FakeDisk.new() {
  io.save("index", "previous")
  Disk.close.answer_next(:failed(:other))
  expect save("index", Order { seed: 1, formula_count: 0 }, false) fails LateFailure.replaced(_)
  expect io.read("index") != "previous".bytes
}
