// The lemmas behind saved.stet's claims.
part of saved

// Each link in a file that was written leads to one of its items.
proof fn children_are_placed(outline: Outline, parent: Int) {
  require outline.contains(root, parent) and 0 <= parent < outline.items.size

  claim every index, link in outline.items.all()[parent].children {
    placed_ids(outline).has(link.item)
  } by {
    contains_child(outline, root, parent, index)
    no_item_is_inside_itself(outline, parent)
    prove range_list(1, outline.items.size)[link.item - 1] == link.item
  }
}

proof fn written_file_is_whole(file: SavedOutline, outline: Outline) {
  require is_written(file, outline)

  claim has_unique_ids(file) and has_items_for(file, file.top)
  claim every at, item in file.items { has_items_for(file, item.children) } by {
    children_are_placed(outline, placed_ids(outline)[at])
  }

  children_are_placed(outline, root)
}

proof fn reading_undoes_writing(read_back: Outline, file: SavedOutline, outline: Outline) {
  require is_written(file, outline) and is_read(read_back, file)

  spec old_ids = [root] + placed_ids(outline)
  claim read_back.is_copy_of(outline, old_ids)
  claim every id in 0..read_back.items.size { read_back.contains(root, id) } by {
    copy_has_contents(read_back, outline, old_ids, root, id)
  }
}
