import ./samples { daisy }

fn group_in(diagram: Diagram, class: Str) -> Text {
  groups =
    diagram.picture.text().split_text("<g ").filter(group => group.starts_with("class=\"{class}\""))
  groups.join("")
}

test "each picture shows the earlier guides, the new ones and their centers" {
  diagrams = diagrams_of(daisy())
  expect diagrams.map(diagram => group_in(diagram, "earlier").count("/>")) == [0, 1, 2, 4, 8]
  expect diagrams.map(diagram => group_in(diagram, "new").count("/>")) == [1, 1, 2, 4, 0]
  expect diagrams.map(diagram => group_in(diagram, "centers").count("/>")) == [1, 0, 2, 4, 0]
  expect diagrams.map(diagram => diagram.picture.text().count("<path")) == [0, 0, 0, 0, 7]
}

test "a picture labels the points that its caption names" {
  for diagram in diagrams_of(daisy()) {
    words = diagram.caption.replace(",", "").replace(".", "").words().list()
    for name in ["O", "A", "P", "Q"] {
      expect diagram.picture.text().contains(">{name}</text>") == words.has(name)
    }
  }
}
