// A family tree unrolled through time, with a stage for each lineage at each step. A history then
// says which land each stage is on.
import ./ages { Age }
import ./eras { Era }
import ./family { Node, spans }
import ./lands { LandId, max_lands }

part proofs/course

// `node` is where this stage's branch ends. A branch starts at the very age of its fork, so it can
// leave by a contact that ends then. `lands` are the places where it could be.
pub data Stage { node: Size, age: Age, previous: Size, lands: List<LandId> }

// The lineage has nowhere to live at this age.
pub data Stranded { node: Size, age: Age }

// The first stage is the root, and has no previous one. `ends` has the last stage of each node.
pub type Course {
  pub readonly nodes: List<Node>,
  pub readonly stages: List<Stage>,
  pub readonly ends: List<Size>,
  pub readonly eras: List<Era>,
}
  claim @stages.size > 0
  claim every i in 1..@stages.size { @stages[i].previous < i }
  claim every stage in @stages { stage.age < @eras.size and stage.lands.size > 0 }
  claim every stage in @stages { is_ascending(stage.lands) }
  // A lineage never lives on land that's under the sea.
  claim every stage in @stages {
    every land in stage.lands { @eras[stage.age].is_dry(land) }
  }
  claim is_tree(@nodes) and is_unrolled(@nodes, @eras, @stages, @ends)

pub spec fn is_ascending(lands: [LandId]) -> Bool {
  every later in 0..lands.size {
    every earlier in 0..later { lands[earlier] < lands[later] }
  }
}

// A node may be as old as its parent here, since a sweep counts time in whole periods.
pub spec fn is_tree(nodes: [Node]) -> Bool {
  nodes.size > 0 and nodes[0].parent == 0 and every id in 1..nodes.size {
    nodes[id].parent < id and nodes[nodes[id].parent].age >= nodes[id].age
  }
}

// A lineage may be on any dry land, except that a species ends up at its home, if it has one.
pub spec fn may_live(node: Node, age: Int, era: Era, land: LandId) -> Bool {
  era.is_dry(land) and (age != node.age or node.home is none or node.home == land)
}

// A stage comes one step after another on its branch, or else it leaves the parent's fork.
pub spec fn follows(nodes: [Node], stage: Stage, previous: Stage) -> Bool {
  require stage.node < nodes.size and nodes[stage.node].parent < nodes.size

  parent = nodes[stage.node].parent
  if stage.age == nodes[parent].age {
    previous.node == parent and previous.age == stage.age
  } else {
    previous.node == stage.node and previous.age == stage.age + 1
  }
}

// Every lineage has somewhere to live, at every age back to the root's.
pub spec fn has_room(nodes: [Node], eras: [Era]) -> Bool {
  every node in nodes {
    every age, era in eras {
      if node.age <= age <= nodes[0].age {
        any land: LandId { may_live(node, age, era, land) }
      }
    }
  }
}

pub fn Course.new(nodes: [Node], eras: [Era]) -> Course {
  require nodes.size > 0 and nodes[0].parent == 0 and nodes[0].age < eras.size
  require every i in 1..nodes.size {
    nodes[i].parent < i and nodes[nodes[i].parent].age >= nodes[i].age
  }

  claim succeeds == has_room(nodes, eras)
  claim if succeeds { result.nodes == nodes and result.eras == eras }

  prove every id in 0..nodes.size { nodes[id].age <= nodes[0].age }
  var stages: List<Stage> = [stage_of(nodes, eras, 0, nodes[0].age, 0)], ends: List<Size> = [0]
  for id in 1..nodes.size {
    invariant ends.size == id and is_unrolled_so_far(nodes, eras, stages, ends)
    invariant stages.size == ends[id - 1] + 1 and every end in ends { end < stages.size }
    invariant every stage in stages { stage.lands.size > 0 and is_ascending(stage.lands) }

    parent = nodes[id].parent
    var previous = ends[parent]
    prove spans(nodes, parent, nodes[parent].age)
    ends.push(stages.size + nodes[parent].age - nodes[id].age)
    for age in reverse nodes[id].age..nodes[parent].age + 1 {
      invariant previous < stages.size and is_unrolled_so_far(nodes, eras, stages, ends)
      invariant stages[previous].node == if age > nodes[parent].age { parent } else { id }
      invariant stages[previous].age == min(age, nodes[parent].age)

      stages.push(stage_of(nodes, eras, id, age, previous))
      previous = stages.size - 1
    }
  }

  course = Course { nodes, stages, ends, eras }
  proof a_course_has_room(course)
  course
}

// A branch's stages are neighbors in the list, from the oldest to the youngest.
pub spec fn position(nodes: [Node], ends: [Size], id: Size, age: Int) -> Int {
  require id < ends.size <= nodes.size

  ends[id] - (age - nodes[id].age)
}

// There's one stage for each step of each branch, and no others, which could add to the count.
// Each has an unbroken line of stages back to the root.
pub spec fn is_unrolled(nodes: [Node], eras: [Era], stages: [Stage], ends: [Size]) -> Bool {
  require is_tree(nodes)

  ends.size == nodes.size
    and (every end in ends { end < stages.size })
    and stages.size == ends[ends.size - 1] + 1
    and is_unrolled_so_far(nodes, eras, stages, ends)
}

spec fn is_unrolled_so_far(nodes: [Node], eras: [Era], stages: [Stage], ends: [Size]) -> Bool {
  require is_tree(nodes)

  1 <= ends.size <= nodes.size
    and ends[0] == 0
    and (every id in 1..ends.size {
      position(nodes, ends, id, nodes[nodes[id].parent].age) == ends[id - 1] + 1
    })
    and (every id in 0..ends.size {
      every age: Age {
        if spans(nodes, id, age) and position(nodes, ends, id, age) < stages.size {
          stages.get(position(nodes, ends, id, age)) is some(stage)
            and stage.node == id
            and stage.age == age
        }
      }
    })
    and (every i, stage in stages {
      stage.node < ends.size
        and spans(nodes, stage.node, stage.age)
        and i == position(nodes, ends, stage.node, stage.age)
        and stage.age < eras.size
        and (i == 0 or (stage.previous < i and follows(nodes, stage, stages[stage.previous])))
        and every land: LandId {
          stage.lands.has(land) == may_live(nodes[stage.node], stage.age, eras[stage.age], land)
        }
    })
}

fn stage_of(nodes: [Node], eras: [Era], id: Size, age: Age, previous: Size) -> Stage {
  require id < nodes.size and age < eras.size
  claim fails == every land: LandId { not may_live(nodes[id], age, eras[age], land) }
  claim if succeeds {
    result.node == id and result.age == age and result.previous == previous
  }

  claim if succeeds { result.lands.size > 0 and is_ascending(result.lands) }
  claim if succeeds {
    every land: LandId {
      result.lands.has(land) == may_live(nodes[id], age, eras[age], land)
    }
  }

  home = if age == nodes[id].age { nodes[id].home } else { none }
  var lands = List<LandId>()
  for land in 0..max_lands {
    if eras[age].is_dry(land) and (home is none or home == land) { lands.push(land) }
  }

  if lands.is_empty() { fail Stranded { node: id, age } }
  Stage { node: id, age, previous, lands }
}

// How many sea crossings it takes to arrive at a stage, which is 0 or 1.
pub fn Course.toll(self, stage: Size, from: LandId, to: LandId) -> Int {
  require stage < @stages.size
  claim 0 <= result <= 1 and (result == 1) == @eras[@stages[stage].age].is_crossing(from, to)

  if @eras[@stages[stage].age].is_crossing(from, to) { 1 } else { 0 }
}

// The stage of the branch that ends at `node`, at an age that the branch spans.
pub fn Course.stage_at(self, node: Size, age: Int) -> Size {
  require spans(@nodes, node, age)
  claim result < @stages.size
  claim every i, stage in @stages { (i == result) == (stage.node == node and stage.age == age) }
  claim never panics

  @ends[node] - (age - @nodes[node].age)
}
