// Who holds which position. Teachers and positions go by their indexes in a roster's lists.

pub type Staffing {
  pub readonly holder_of: List<Size?>,    // Each position's teacher.
  pub readonly position_of: List<Size?>,  // Each teacher's position.
}
  // The two lists agree, so no position has two teachers and no teacher has two positions.
  claim every position, holder in @holder_of {
    if holder is some(teacher) {
      teacher < @position_of.size and @position_of[teacher] == some(position)
    }
  }
  claim every teacher, held in @position_of {
    if held is some(position) {
      position < @holder_of.size and @holder_of[position] == some(teacher)
    }
  }

pub fn Staffing.empty(teachers: Size, positions: Size) -> Staffing {
  Staffing { holder_of: List.filled(positions, none), position_of: List.filled(teachers, none) }
}

// The teacher leaves any position that they had, and whoever had this one is left with none.
pub fn Staffing.assign(edit self, teacher: Size, position: Size) {
  if @position_of[teacher] is some(left) { @holder_of[left] = none }
  if @holder_of[position] is some(displaced) { @position_of[displaced] = none }
  @holder_of[position] = teacher
  @position_of[teacher] = position
}

pub fn Staffing.vacate(edit self, position: Size) {
  if @holder_of[position] is some(teacher) { @position_of[teacher] = none }
  @holder_of[position] = none
}

pub fn Staffing.without(self, is_cut: [Bool]) -> Staffing {
  require is_cut.size == @holder_of.size
  claim result.holder_of.size == @holder_of.size and result.position_of.size == @position_of.size
  claim every position, holder in result.holder_of {
    holder == if is_cut[position] { none } else { @holder_of[position] }
  }

  var left = copy self
  for position in 0..is_cut.size {
    if is_cut[position] { left.vacate(position) }
  }

  left
}
