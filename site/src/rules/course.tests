import ./eras { survey }
import ./fixtures { square, trio }
import ./lands { Land }

test "each branch has a stage for every step from its fork to its end" {
  eras =
    survey([square("Old", 0, [(0, 100)]), Land { ..square("New", 1, [(0, 500)]), emerged: 1 }], 3)
  course = Course(trio(2, 1, [0, 1, 0]).nodes, eras)
  expect course.stages.map(stage => "{stage.node}@{stage.age}<{stage.previous}").join(" ")
    == "0@2<0 1@2<0 1@1<1 2@1<2 2@0<3 3@1<2 3@0<5 4@2<0 4@1<7 4@0<8"
  expect course.stages[course.stage_at(4, 2)].lands == [0]
  expect course.stages[course.stage_at(3, 1)].lands == [0, 1]
  expect course.stages[course.stage_at(3, 0)].lands == [1]
}

test "a tree that's older than all the land is stranded" {
  eras = survey([Land { ..square("New", 0, [(0, 500)]), emerged: 4 }], 9)
  expect Course(trio(5, 1, [0, 0, 0]).nodes, eras) fails Stranded { node: 0, age: 5 }
}

test "a species whose home has sunk is stranded" {
  eras =
    survey([square("Old", 0, [(0, 100)]), Land { ..square("Lost", 1, [(0, 500)]), sank: 0 }], 9)
  expect Course(trio(5, 1, [0, 1, 0]).nodes, eras) fails Stranded { node: 3, age: 0 }
}
