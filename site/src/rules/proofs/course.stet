// Why a tree can be unrolled only if every lineage has somewhere to live.
part of course

pub proof fn a_course_has_room(course: Course) {
  claim has_room(course.nodes, course.eras)

  prove every id in 0..course.nodes.size {
    every age in course.nodes[id].age..course.nodes[0].age + 1 {
      any land: LandId { may_live(course.nodes[id], age, course.eras[age], land) }
    }
  } by {
    has_land(course, id, age)
  }
}

// Before a branch begins, its ancestors have somewhere to live.
proof fn has_land(course: Course, id: Size, age: Age) {
  require id < course.nodes.size and course.nodes[id].age <= age <= course.nodes[0].age
  claim any land: LandId { may_live(course.nodes[id], age, course.eras[age], land) }
  decreases id

  if spans(course.nodes, id, age) {
    stage = course.stages[position(course.nodes, course.ends, id, age)]
    prove stage.lands.has(stage.lands[0])
  } else {
    has_land(course, course.nodes[id].parent, age)
  }
}
