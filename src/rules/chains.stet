// Chains of moves among vacancies. One teacher takes a free vacancy, a second takes the one just
// left, and so on, back to the teacher for whom the search began.
import ./staffing { Staffing }

pub data Move { teacher: Size, to: Size }

// The teachers whom a search has found might move, in the order that it found them.
pub type Search { movers: List<Mover> }

// `makes_way_for` is the place of an earlier mover, who could take this one's vacancy.
data Mover { teacher: Size, makes_way_for: Size? }

pub fn Search.new(teacher: Size) -> Search {
  Search { movers: [Mover { teacher, makes_way_for: none }] }
}

pub fn Search.size(self) -> Size { @movers.size }

pub fn Search.mover(self, at: Size) -> Size { @movers[at].teacher }

pub fn Search.add(edit self, teacher: Size, makes_way_for: Size) {
  @movers.push(Mover { teacher, makes_way_for })
}

// The chain that begins with the mover at that place taking the vacancy, in the order to make it.
pub fn Search.chain_from(self, at: Size, vacancy: Size, now: Staffing) -> List<Move> {
  var mover = @movers[at], chain: List<Move> = [Move { teacher: mover.teacher, to: vacancy }]
  while mover.makes_way_for is some(earlier) {
    left = now.position_of[mover.teacher] else panic("whoever makes way holds a vacancy")
    mover = @movers[earlier]
    chain.push(Move { teacher: mover.teacher, to: left })
  }

  chain
}
