import sim
import system { FakeDisk }
import ./samples { plain_form }

with Fs, Disk, FileInfo, FileControl = FakeDisk.new()

test "whichever saves fail, the file holds a whole form, and the next save goes through" {
  var file = open("matrix.json").0
  file.save(plain_form([1]))
  simulate(
    () => for size in 2..=3 {
      file.save(plain_form([size])) catch io.Error(_) {}
    }
  )
  expect any size in 1..=3 { open("matrix.json").1 == plain_form([size]) }

  // This is an undo, to answers that were saved before.
  file.save(plain_form([1]))
  expect open("matrix.json").1 == plain_form([1])
}
