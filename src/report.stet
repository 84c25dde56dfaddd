// Writes a run's outcome as one JSON object, with each record on a line of its own, and totals it.
//
// Segments and junctions are numbered from 1. A coordinate is a string, such as "-7/2" or "3",
// since a JSON number can't hold a fraction, and many readers would round a large one.
import json { Json }
import ./bridges { Bridge }
import ./chain { Piece }
import ./meetings { Meeting }
import ./network { Junction, Stroke }
import ./outcome { Outcome }

type Coordinates = (Text, Text)

data PieceRecord is Json {
  segment: Int,
  layer: Text,
  from: Coordinates,
  to: Coordinates,
  from_junction: Int?,
  to_junction: Int?,
}

data JunctionRecord is Json { id: Int, at: Coordinates, segments: List<Int> }

data MeetingRecord is Json {
  kind: Text,
  at: Coordinates? = none,
  from: Coordinates? = none,
  to: Coordinates? = none,
  segments: List<Int>,
  layers: List<(Text, Text)>? = none,
}

// A bridge that was made has a `segment`, and one that was blocked has `by`.
data BridgeRecord is Json {
  segment: Int? = none,
  layer: Text,
  from: Coordinates,
  to: Coordinates,
  links: (Int, Int),
  by: List<Int>? = none,
}

data PartRecord is Json { segments: List<Int> }

data DroppedRecord is Json { segment: Int, layer: Text, from: Coordinates, to: Coordinates }

pub fn write<E>(found: Outcome, add: fn([u8]) fails E) {
  (strokes, built) = (found.strokes, found.network)
  add("\{")

  // There may be millions of pieces, so only one segment's are made at a time.
  write_list("pieces", add, add_record => {
    for id in found.sifted.kept {
      for piece in built.chains[id].pieces() {
        add_record(json.encode(piece_record(id, strokes[id].layer, piece)))
      }
    }
  })

  write_next_list("junctions", built.junctions, add, junction_record)
  write_next_list("meetings", built.meetings, add, (_, meeting) => meeting_record(meeting))
  write_next_list("forbidden", built.forbidden, add, (_, each) => {
    MeetingRecord { ..meeting_record(built.meetings[each.meeting]), layers: each.layers }
  })

  if found.bridging is some(bridging) {
    drawn_count = strokes.size - bridging.made.size
    write_next_list("bridges", bridging.made, add, (index, bridge) => {
      BridgeRecord { ..bridge_record(bridge), segment: drawn_count + index + 1 }
    })

    write_next_list("blocked", bridging.blocked, add, (_, each) => {
      BridgeRecord { ..bridge_record(each.bridge), by: numbered(each.by) }
    })

    write_next_list("parts", bridging.parts_left, add, (_, members) => {
      PartRecord { segments: numbered(members) }
    })
  }

  if found.sifted.dropped is some(dropped) {
    write_next_list("dropped", dropped, add, (_, id) => dropped_record(id, strokes[id]))
  }

  add("}\n")
}

// Writes a whole list, from its name to its closing bracket. `add_records` supplies their JSON.
fn write_list<E>(name: Str, add: fn([u8]) fails E, add_records: fn(fn(Str) fails E) fails E) {
  add("\"{name}\":[")
  var separator: Str = "\n"
  add_records(record => {
    add("{separator}{record}")  // Adding these one at a time is slower on a terminal.
    separator = ",\n"
  })

  add("\n]")
}

// Writes a comma, and then a list that has a record for each item.
fn write_next_list<T, R: Json, E>(
  name: Str,
  items: [T],
  add: fn([u8]) fails E,
  record_of: fn(Size, T) -> R,
) {
  add(",")
  write_list(name, add, add_record => {
    for index, item in items { add_record(json.encode(record_of(index, item))) }
  })
}

fn numbered(indexes: [Size]) -> List<Int> { indexes.map(index => index + 1) }

fn piece_record(segment: Size, layer: Str, piece: Piece) -> PieceRecord {
  PieceRecord {
    segment: segment + 1,
    layer,
    from: piece.from.at.coordinates(),
    to: piece.to.at.coordinates(),
    from_junction: piece.from.junction.map(id => id + 1),
    to_junction: piece.to.junction.map(id => id + 1),
  }
}

fn junction_record(index: Size, junction: Junction) -> JunctionRecord {
  JunctionRecord {
    id: index + 1,
    at: junction.at.coordinates(),
    segments: numbered(junction.segments),
  }
}

fn meeting_record(meeting: Meeting) -> MeetingRecord {
  segments = numbered(meeting.segments)
  match meeting.place {
    :point(kind, at) => MeetingRecord { kind: kind.name, at: at.coordinates(), segments }
    :overlap(from, to) => MeetingRecord {
      kind: "overlap",
      from: from.coordinates(),
      to: to.coordinates(),
      segments,
    }
  }
}

fn bridge_record(bridge: Bridge) -> BridgeRecord {
  BridgeRecord {
    layer: bridge.stroke.layer,
    from: bridge.stroke.segment.start.point().coordinates(),
    to: bridge.stroke.segment.end.point().coordinates(),
    links: (bridge.source + 1, bridge.target + 1),
  }
}

fn dropped_record(segment: Size, stroke: Stroke) -> DroppedRecord {
  DroppedRecord {
    segment: segment + 1,
    layer: stroke.layer,
    from: stroke.segment.start.point().coordinates(),
    to: stroke.segment.end.point().coordinates(),
  }
}

pub fn summary(found: Outcome) -> Text {
  (kept, built) = (found.sifted.kept, found.network)
  pieces = kept.sum(id => built.chains[id].cuts.size + 1)
  var totals: List<Text> = [
    kept.size.with_noun("segment", "segments"),
    pieces.with_noun("piece", "pieces"),
    built.junctions.size.with_noun("junction", "junctions"),
    built.meetings.size.with_noun("meeting", "meetings"),
    "{built.forbidden.size.with_commas()} forbidden",
  ]

  if found.bridging is some(bridging) {
    totals.push(bridging.made.size.with_noun("bridge", "bridges"))
    totals.push("{bridging.blocked.size.with_commas()} blocked")
    totals.push(bridging.parts_left.size.with_noun("part", "parts"))
  }

  if found.sifted.dropped is some(dropped) { totals.push("{dropped.size.with_commas()} dropped") }
  totals.join(", ")
}
