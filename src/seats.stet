// Counts each neighbor's connections. They may stay open for good, so without a limit one neighbor
// could fill the listener and shut everyone else out.
import ./names { Name }

// With 32 neighbors, this still leaves the team room under the usual limit of 1,024 files.
const seats_per_neighbor = 16

pub shared port Seats = Seating { reserve, release }

// It's given back however its connection ends.
pub unique type Seat { number: Int } cleanup Seats.release(number)

pub type Seating { holders: Map<Int, Name> = Map(), last_number: Int = 0 }

pub fn Seating.new() -> Seating { Seating {} }

fn Seating.reserve(edit self, neighbor: Name) -> Seat? {
  if @holders.count((_, holder) => holder == neighbor) >= seats_per_neighbor { return none }
  @last_number += 1
  @holders[@last_number] = neighbor
  Seat { number: @last_number }
}

fn Seating.release(edit self, number: Int) { _ = @holders.swap_remove(number) }
