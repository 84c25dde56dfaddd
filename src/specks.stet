// Finds the specks, which are the drawing's short segments that are in no junction.
//
// The network is only read. It keeps a speck's meetings, so that no forbidden one goes unreported.
import ./network { Network, Stroke }

// How long a speck may be.
pub type Length = Int where it >= 0

// A network's segments, in ascending order. `dropped` is none if specks weren't looked for.
pub data Sifted { kept: List<Size>, dropped: List<Size>? }

// `built` is the network of the drawing and any bridges. With no limit, all of it is kept.
pub fn sift(drawing: [Stroke], built: Network, limit: Length?) -> Sifted {
  ids: List<Size> = List.filled_by(built.chains.size, id => id)
  longest = limit else return Sifted { kept: ids, dropped: none }

  var is_speck = drawing.map(stroke => stroke.segment.is_no_longer_than(longest))
  is_speck.grow_to(ids.size, false)  // for the bridges
  for junction in built.junctions {
    for id in junction.segments { is_speck[id] = false }
  }

  Sifted { kept: ids.filter(id => not is_speck[id]), dropped: ids.filter(id => is_speck[id]) }
}

// A speck is a part by itself, so that whole part goes. The others keep their order.
pub fn Sifted.parts_left(self, take found: List<List<Size>>) -> List<List<Size>> {
  specks = Set.of(@dropped else return found)
  found.retain(members => not specks.has(members[0]))
  found
}
