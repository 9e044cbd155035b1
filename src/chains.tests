test "a chain that ends at local data lacks nothing" {
  var graph = Graph.new()
  notes = graph.add("notes", :local_data([]))
  inner = graph.add("inner", :stand_in(:link, notes))
  outer = graph.add("outer", :stand_in(:link, inner))
  expect graph.end_of(outer) == notes
  expect graph.demand([outer], 9) == Demand { downloads: Set() }
}

test "two chains to one absent file need one download, and an unknown size is guessed" {
  var graph = Graph.new()
  video = graph.add("video", :absent(:hollow, 70))
  song = graph.add("song", :absent(:hollow, none))
  link = graph.add("link", :stand_in(:link, video))
  lesson = graph.add("lesson", :folder([video, link, song]))
  expect graph.demand([lesson], 9) == Demand {
    downloads: Set.of([Download { id: video, bytes: 70 }, Download { id: song, bytes: 9 }]),
  }
}

test "one dead end blocks a lesson, however deep it is" {
  var graph = Graph.new()
  notes = graph.add("notes", :local_data([]))
  gone = graph.add("gone", :fault(:missing))
  link = graph.add("link", :stand_in(:link, gone))
  extras = graph.add("extras", :folder([link]))
  lesson = graph.add("lesson", :folder([notes, extras]))
  expect graph.demand([lesson], 9).is_blocked
  expect not graph.demand([notes], 9).is_blocked
}

test "a link back to its own folder is harmless, but isn't a lesson by itself" {
  var graph = Graph.new()
  lesson = graph.add("lesson", :folder([]))
  back = graph.add("back", :stand_in(:link, lesson))
  graph.set_entries(lesson, [back])
  expect graph.demand([lesson], 9).is_blocked

  notes = graph.add("notes", :local_data([]))
  graph.set_entries(lesson, [back, notes])
  expect graph.demand([lesson], 9) == Demand { downloads: Set() }
}

test "a page lacks what its parts lack, even by way of a page that uses it back" {
  var graph = Graph.new()
  index = graph.add("index", :local_data([]))
  player = graph.add("player", :local_data([]))
  back = graph.add("player", :stand_in(:uses, index))
  graph.set_parts(index, [graph.add("index", :stand_in(:uses, player))])
  graph.set_parts(player, [back])
  expect graph.demand([index], 9) == Demand { downloads: Set() }

  video = graph.add("video", :absent(:hollow, 70))
  graph.set_parts(player, [back, graph.add("player", :stand_in(:uses, video))])
  expect graph.demand([index], 9)
    == Demand { downloads: Set.of([Download { id: video, bytes: 70 }]) }

  gone = graph.add("gone", :fault(:missing))
  graph.set_parts(player, [back, graph.add("player", :stand_in(:uses, gone))])
  expect graph.demand([index], 9).is_blocked
}
