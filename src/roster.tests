import ./samples { report_of }

test "a robot is out of reach from when its last gateway drops it until one finds it" {
  var roster = Roster()
  roster.add(report_of("a", "r1 r2"))
  roster.add(report_of("b", "r2"))
  roster.withdraw(report_of("a", "r1 r2"))
  expect roster.out_of_reach("stow") == ["r1"]
  expect roster.out_of_reach("wash") == []

  roster.add(report_of("c", "r1"))
  expect roster.out_of_reach("stow") == []
}

test "a full roster forgets the robot that has been lost longest" {
  var roster = Roster(max_lost: 2)
  for robot in ["r1", "r2", "r1", "r3"] {
    roster.add(report_of("a", robot))
    roster.withdraw(report_of("a", robot))
  }

  expect roster.out_of_reach("stow").sorted() == ["r1", "r3"]
}

type Robot = r1 | r2 | r3 | r4

test "robots are forgotten in the order that they were last lost" (moves: List<Robot>) {
  var roster = Roster(max_lost: 2), in_reach = Set<Text>(), lost = List<Text>()
  for robot in moves {
    if in_reach.add(robot.name) {
      roster.add(report_of("a", robot.name))
      lost.retain(other => other != robot.name)
    } else {
      in_reach.swap_remove(robot.name)
      roster.withdraw(report_of("a", robot.name))
      lost.push(robot.name)
      if lost.size > 2 { lost.remove(0) }
    }

    expect roster.out_of_reach("stow").sorted() == lost.sorted()
  }
}
