// Finds the specks, which are the drawing's short segments that are in no junction.
//
// The network is only read. It keeps a speck's meetings, so that no forbidden one goes unreported.
import ./bridges
import ./geometry { Point, is_short }
import ./joins { JoinTable }
import ./list_terms { is_ascending, together }
import ./nearby
import ./network { Junction, Network, Stroke }
import ./parts

part proofs/specks

// How long a speck may be.
pub type Length = Int where it >= 0

// A network's segments, in ascending order. `dropped` is none if specks weren't looked for.
pub data Sifted { kept: List<Size>, dropped: List<Size>? }

pub spec fn is_speck(id: Size, drawing: [Stroke], junctions: [Junction], limit: Int) -> Bool {
  if id >= drawing.size { return false }
  (from, to) = (drawing[id].segment.start, drawing[id].segment.end)
  is_short(to.x - from.x, to.y - from.y, 1, limit)
    and every junction in junctions { not junction.segments.has(id) }
}

pub spec fn Sifted.drops(self, id: Size) -> Bool { @dropped is some(specks) and specks.has(id) }

// `built` is the network of the drawing and any bridges. With no limit, all of it is kept.
pub fn sift(drawing: [Stroke], built: Network, limit: Length?) -> Sifted {
  proved require drawing.size <= built.chains.size

  // Every speck is dropped, and nothing else is.
  claim (result.dropped is none) == (limit is none)
  claim every id: Size {
    result.drops(id) == (limit is some(length) and is_speck(id, drawing, built.junctions, length))
  }

  // Each segment is kept or dropped, and never both.
  claim every id: Size {
    result.kept.has(id) == (id < built.chains.size and not result.drops(id))
  }

  claim is_ascending(result.kept), if result.dropped is some(specks) { is_ascending(specks) }

  ids: List<Size> = List.filled_by(built.chains.size, id => id)
  longest = limit else return Sifted { kept: ids, dropped: none }

  var is_stray = drawing.map(stroke => stroke.segment.is_no_longer_than(longest))
  is_stray.grow_to(ids.size, false)  // for the bridges
  for done, junction in built.junctions {
    invariant is_stray.size == ids.size
    invariant every i in 0..ids.size {
      is_stray[i] == is_speck(i, drawing, built.junctions[..done], longest)
    }

    for at, id in junction.segments {
      invariant every i in 0..ids.size {
        is_stray[i]
          == (is_speck(i, drawing, built.junctions[..done], longest)
            and not junction.segments[..at].has(i))
      }

      is_stray[id] = false
    }
  }

  Sifted { kept: ids.filter(id => not is_stray[id]), dropped: ids.filter(id => is_stray[id]) }
}

// A speck is a part by itself, so that whole part goes. The others keep their order.
pub fn Sifted.parts_left(self, take found: List<List<Size>>) -> List<List<Size>> {
  proved require every members in found { members.size > 0 }
  claim result == (old found).filter(members => not @drops(members[0]))

  specks = Set.of(@dropped else return found)
  found.retain(members => not specks.has(members[0]))
  found
}
