import system { FakeDisk }
import ./samples { hall_of_mirrors, projects }

with Fs, Disk, FileInfo, FileControl = FakeDisk.new()

test "a save that fails at any step doesn't get in the way of the next" {
  var stored = load("plan.json")
  Fs.failing_changes = [each(0..10)]
  stored.save("plan.json", hall_of_mirrors(2)) catch _ {}
  Fs.failing_changes = []
  stored.save("plan.json", projects())
  expect load("plan.json").outline.items == projects().items
}

test "a change that's undone after its save failed doesn't stay in the file" {
  var stored = load("plan.json")
  stored.save("plan.json", projects())
  Fs.failing_changes = [each(0..20)]
  stored.save("plan.json", hall_of_mirrors(2)) catch _ {}
  Fs.failing_changes = []
  stored.save("plan.json", projects())
  expect load("plan.json").outline.items == projects().items
}

test "a file with no bytes starts a new outline" {
  Fs.files["plan.json"] = []
  expect load("plan.json").outline.items == Outline.new().items
}

test "a disk that stops working partway through a save, even for reads, doesn't spoil the next" {
  var stored = load("plan.json")
  stored.save("plan.json", projects())
  Fs.failing_calls = [each(0..60)] + List.filled(100, 0)
  stored.save("plan.json", hall_of_mirrors(2)) catch _ {}
  Fs.failing_calls = []

  // The user has undone the change, or left it, or made another.
  latest = each(projects(), hall_of_mirrors(2), hall_of_mirrors(3))
  stored.save("plan.json", latest)
  expect load("plan.json").outline.items == latest.items
}

test "a save never replaces another program's work, even after one that failed" {
  var stored = load("plan.json")
  stored.save("plan.json", projects())
  Fs.failing_calls = [each(0..60)] + List.filled(each(0, 100), 0)
  stored.save("plan.json", hall_of_mirrors(2)) catch _ {}
  Fs.failing_calls = []
  Fs.files["plan.json"] = copy "their work".bytes

  // The autosave keeps trying.
  for _ in 0..3 {
    expect stored.save("plan.json", hall_of_mirrors(3)) fails io.Error { reason: :changed, .. }
  }

  expect Fs.files["plan.json"] == "their work".bytes
}

type Version = Int where 0 <= it <= 2
type Happening = save(Version) | save_on_failing_disk(Version, u8) | overwrite(Version) | remove

fn outline_in_file() -> Outline { saved.decode(Fs.files.get("plan.json") else []) }

test "once there's work to lose, a save succeeds only if the file then holds it" (
  happenings: List<Happening>,
) {
  var stored = load("plan.json")
  stored.save("plan.json", hall_of_mirrors(1))
  for happening in happenings.first_items(20) {
    match happening {
      :overwrite(version) =>
        Fs.files["plan.json"] = saved.encode(hall_of_mirrors(version)).into_bytes()
      :remove => _ = Fs.files.swap_remove("plan.json")
      :save(version) | :save_on_failing_disk(version, _) => {
        if happening is :save_on_failing_disk(_, calls) { Fs.failing_calls = [Int(calls) % 60] }
        outline = hall_of_mirrors(version)
        has_succeeded = {
          stored.save("plan.json", outline)
          true
        } catch _ {
          false
        }

        Fs.failing_calls = []
        if has_succeeded { expect outline_in_file().items == outline.items }
      }
    }
  }
}
