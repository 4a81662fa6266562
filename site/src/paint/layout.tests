test "the grooves of a pane touch only at their junctions" {
  pane = panes.Pane.all[each(0..3)]
  for height in 36..376 {
    y = F64(height)
    var previous = frame_width
    for dish in pane.dishes() {
      course = course_of(dish)
      for groove in 0..course.channel.width {
        if y > levels[course.last_level(groove)] - 30.0 { continue }
        expect course.x_at(groove, y) > previous + 8.0
        previous = course.x_at(groove, y)
      }
    }

    expect previous < pane_width - frame_width - 8.0
  }
}

test "two drops that meet are in the same place, and the last one is over its dish" {
  course = course_of(each(0..9))
  for stage, junction in course.channel.junctions {
    here = junction else continue
    y = levels[stage + 1]
    expect course.x_at(here.side, y).is_near(course.x_at(here.deep, y), 0.001)
  }

  expect course.x_at(course.channel.outlet, dish_y).is_near(course.dish_x, 0.001)
}

test "at every junction, the groove that carries on is drawn wide and the other narrow" {
  course = course_of(each(0..9))
  for stage, junction in course.channel.junctions {
    here = junction else continue
    expect course.is_deep_below(here.deep, stage) and not course.is_deep_below(here.side, stage)
  }
}
