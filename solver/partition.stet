// Sorts the numbers below some count into pieces, and numbers each piece's members afresh.

import ./problem { is_set_below }

pub type Partition {
  // The numbers in each piece, in rising order.
  pub readonly members: List<List<Size>>,
  // For each number, its piece, and where it is among that piece's members.
  pub readonly piece_of: List<Size>,
  pub readonly places: List<Size>,
}
  claim is_partition(@members, @piece_of, @places)

pub spec fn is_partition(members: [List<Size>], piece_of: [Size], places: [Size]) -> Bool {
  piece_of.size == places.size
    and (every number, piece in piece_of {
      piece < members.size
        and places[number] < members[piece].size
        and members[piece][places[number]] == number
    })
    and every piece, numbers in members {
      is_set_below(numbers, piece_of.size)
        and every place, number in numbers { piece_of[number] == piece and places[number] == place }
    }
}

pub fn Partition.new(take piece_of: List<Size>, count: Size) -> Partition {
  proved require every piece in piece_of { piece < count }
  claim result.piece_of == old piece_of and result.members.size == count
  claim never panics

  var members = List.filled(count, List<Size>()), places = List<Size>()
  for number, piece in piece_of {
    places.push(members[piece].size)
    members[piece].push(number)
  }

  Partition { members, piece_of, places }
}
