table Member | job: Name | letter: Char {
  fluid_1    | "fluid.1" | 'f'
  fluid_2    | "fluid.2" | 'f'
  fluids     | "fluids"  | 's'
  mesh       | "mesh.1"  | 'm'
}

test "a combination is running if each member can be paired with a running job of its kind" (
  combination: List<Member>,
  running: List<Member>,
) {
  var unpaired = running.map(member => member.letter), is_paired = true
  for member in combination {
    if unpaired.find(member.letter) is some(at) { unpaired.remove(at) } else { is_paired = false }
  }

  expect is_among(combination.map(member => member.job), running.map(member => member.job))
    == is_paired
}

expect describe(["mesh.2", "fluid.1", "mesh.1"]) == "fluid + mesh + mesh"
