import ./outline { Place }
import ./samples { hall_of_mirrors, id_of, projects }

test "the text has ticks, totals, mirrors and what's folded" {
  var outline = projects()
  outline.set_done(id_of(outline, "Bags"), true)
  outline.set_folded(Place { parent: root, index: 0 }, true)
  expect text_of(outline, root) == """
    - [-] House (1/3)
      - [ ] Paint
      - [-] Errands (1/2)
        - [ ] Brushes
        - [x] Bags
    - [-] Garden (1/3)
      - [-] Errands (1/2) (mirror of line 3)
      - [x] Bags (mirror of line 5)
      - [ ] Mow

    """
}

test "a branch by itself has all of its contents" {
  outline = projects()
  expect text_of(outline, id_of(outline, "Garden")) == """
    - [ ] Garden (0/3)
      - [ ] Errands (0/2)
        - [ ] Brushes
        - [ ] Bags
      - [ ] Bags (mirror of line 4)
      - [ ] Mow

    """
}

expect text_of(Outline.new(), root) == ""
expect text_of(hall_of_mirrors(100), root).count("\n") == 200
