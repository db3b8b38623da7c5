// The commands' tests run as root, so these try an officer who isn't.
import system { FakeDisk }

with Fs, Disk, FileInfo, FileControl = FakeDisk.new()

const officer = 1000

test "the way can belong to the officer and to root, and to nobody else" {
  io.make_folders("/home/officer/desk")
  file_details.make_symlink("/home/officer", "/tmp/link")
  owned: List<Path> = ["/tmp/link", "/home/officer", "/home/officer/desk"]
  for place in owned { file_details.chown(place, officer, none) }
  expect check("/tmp/link/desk", officer)
  expect check("/tmp/link/desk", 1001) fails Hazard.foreign("/tmp/link", 1000)
  expect check("/home/officer/desk", 0) fails Hazard.foreign("/home/officer", 1000)
}

test "the sticky bit doesn't excuse another account's folder" {
  io.make_folders("/team/desk")
  file_details.chown("/team", 1001, none)
  file_details.chmod("/team", 0o1777)
  expect check("/team/desk", officer) fails Hazard.foreign("/team", 1001)
}

test "only the last name can be missing" {
  expect not check("/tmp/desk", officer)
  expect check("/tmp/firm/desk", officer) fails io.Error { reason: :missing, .. }
  Fs.files["file"] = []
  expect check("file/../desk", officer) fails io.Error { reason: :not_folder, .. }
}

test "a loop of links fails" {
  file_details.make_symlink("round", "round")
  expect check("round/desk", officer) fails io.Error { reason: :invalid, .. }
}
