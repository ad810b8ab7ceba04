import system { FakeDisk }
import ./samples { hall_of_mirrors, projects }

with Fs, Disk, FileInfo, FileControl = FakeDisk.new()

test "a save that fails at any step doesn't get in the way of the next" {
  var stored = load("plan.json")
  Fs.failing_changes = [each(0..10)]
  stored.save("plan.json", hall_of_mirrors(2)) catch _ {}
  Fs.failing_changes = []
  stored.save("plan.json", projects())
  expect load("plan.json").outline.items == projects().items
}

test "a change that's undone after its save failed doesn't stay in the file" {
  var stored = load("plan.json")
  stored.save("plan.json", projects())
  Fs.failing_changes = [each(0..20)]
  stored.save("plan.json", hall_of_mirrors(2)) catch _ {}
  Fs.failing_changes = []
  stored.save("plan.json", projects())
  expect load("plan.json").outline.items == projects().items
}

test "a file with no bytes starts a new outline" {
  Fs.files["plan.json"] = []
  expect load("plan.json").outline.items == Outline.new().items
}
