// The state of the interface, and what the user can do to it.
import ./outline { Link, Outline, Place, root, title_of }

pub data App { outline: Outline, typed: Text = "" }

pub fn App.new(take outline: Outline) -> App { App { outline } }

pub fn App.finish_typing(edit self) {
  title = title_of(replace(edit @typed, "")) else return
  item = @outline.create(title)
  @outline.insert(
    Place { parent: root, index: @outline.items[root].children.size },
    Link { item },
  ) catch _ {
    panic("a new item contains nothing")
  }
}
