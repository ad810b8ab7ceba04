import ./outline { Link, root }
import ./samples { Few, tangle }

type Change = tick(Few) | fold(Few) | link(Few, Few) | unlink(Few) | relink(Few, Few) | add

// Changes the item with this number, or its first child. A change that can't be made is left out.
fn apply(edit outline: Outline, change: Change) {
  match change {
    :tick(few) => outline.set_done(few + 1, not outline.items.at(few + 1).is_done)
    :fold(parent) => if outline.items.at(parent).children.first() is some(link) {
      outline.set_folded(Place { parent, index: 0 }, not link.is_folded)
    }
    :link(parent, few) => outline.insert(
      Place { parent, index: 0 },
      Link { item: few + 1 },
    ) catch _ {}
    :unlink(parent) => if not outline.items.at(parent).children.is_empty() {
      _ = outline.remove(Place { parent, index: 0 })
    }
    :relink(parent, few) => {
      apply(edit outline, :unlink(parent))
      apply(edit outline, :link(parent, few))
    }
    :add => _ = samples.add(edit outline, root, "New")
  }
}

test "a tally that's kept gives the answers of a new one, whatever changes" (
  links: List<(Few, Few, Bool)>,
  changes: List<Change>,
) {
  var outline = tangle(links), tally = Tally.new(tangle(links))
  for change in changes.first_items(40) {
    apply(edit outline, change)
    tally.follow(outline)
    places = mirrors.places_by_item(outline)
    for id in 0..outline.items.size {
      expect tally.progress_of(id) == progress.of(outline, id)
      expect tally.places_of(id) == places[id]
      expect tally.is_mirrored(id) == (places[id].size > 1)
    }
  }
}
