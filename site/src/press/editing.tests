fn ids(paper: Paper) -> List<Int> { paper.stories.map(story => story.id) }

test "stories are added last, and can be moved either way" {
  var paper = Paper { stories: [Story { id: 7 }, Story { id: 2 }] }
  add(edit paper, Story { id: 2 })
  expect ids(paper) == [7, 2, 8]
  move_to(edit paper, 7, 1)
  expect ids(paper) == [2, 7, 8]
  move_to(edit paper, 8, 0)
  expect ids(paper) == [8, 2, 7]
}

test "changing a story that has gone does nothing" {
  var paper = Paper { stories: [Story { id: 1 }] }
  move_to(edit paper, 5, 0)
  revise(edit paper, 5, story => story.body = "Hello")
  expect paper.stories == [Story { id: 1 }]
}
