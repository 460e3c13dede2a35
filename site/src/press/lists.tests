import ./paper { Paper }

fn ids(paper: Paper) -> List<Int> { paper.stories.map(story => story.id) }

test "stories are added last, and can be moved either way" {
  var paper = Paper { stories: [Story { id: 7 }, Story { id: 2 }] }
  add(edit paper.stories, Story { id: 2 })
  expect ids(paper) == [7, 2, 8]
  move_to(edit paper.stories, 7, 1)
  expect ids(paper) == [2, 7, 8]
  move_to(edit paper.stories, 8, 0)
  expect ids(paper) == [8, 2, 7]
}

test "changing a story that has gone does nothing" {
  var paper = Paper { stories: [Story { id: 1 }] }
  move_to(edit paper.stories, 5, 0)
  revise(edit paper.stories, 5, story => story.body = "Hello")
  expect paper.stories == [Story { id: 1 }]
}

test "greetings are added, moved, changed and removed in the same way" {
  var greetings: List<Greeting> = [Greeting { id: 7 }, Greeting { id: 2 }]
  add(edit greetings, Greeting { id: 2, title: "New" })
  move_to(edit greetings, 8, 0)
  revise(edit greetings, 2, greeting => greeting.title = "Changed")
  remove(edit greetings, 7)
  expect greetings == [Greeting { id: 8, title: "New" }, Greeting { id: 2, title: "Changed" }]
}
