// Writes a network as one JSON object, with each record on a line of its own.
//
// Segments and junctions are numbered from 1. A coordinate is a string, such as "-7/2" or "3",
// since a JSON number can't hold a fraction, and many readers would round a large one.
import json { Json }
import ./bridges { Bridge, Bridged }
import ./chain { Piece }
import ./meetings { Meeting }
import ./network { Network, Stroke }
import ./specks { Sifted }

type Coordinates = (Text, Text)

data PieceRecord is Json {
  segment: Int,
  layer: Text,
  from: Coordinates,
  to: Coordinates,
  from_junction: Int?,
  to_junction: Int?,
}

data JunctionRecord is Json { id: Int, at: Coordinates, segments: List<Int> }

data MeetingRecord is Json {
  kind: Text,
  at: Coordinates? = none,
  from: Coordinates? = none,
  to: Coordinates? = none,
  segments: List<Int>,
  layers: List<(Text, Text)>? = none,
}

// A bridge that was made has a `segment`, and one that was blocked has `by`.
data BridgeRecord is Json {
  segment: Int? = none,
  layer: Text,
  from: Coordinates,
  to: Coordinates,
  links: (Int, Int),
  by: List<Int>? = none,
}

data PartRecord is Json { segments: List<Int> }

data DroppedRecord is Json { segment: Int, layer: Text, from: Coordinates, to: Coordinates }

pub fn write<E>(strokes: [Stroke], built: Network, sifted: Sifted, add: fn([u8]) fails E) {
  write_network(strokes, built, sifted.kept, add)
  write_dropped(strokes, sifted, add)
  add("\n]}\n")
}

pub fn write_bridged<E>(bridged: Bridged, sifted: Sifted, add: fn([u8]) fails E) {
  write_network(bridged.strokes, bridged.network, sifted.kept, add)

  add("\n],\"bridges\":[")
  drawn_count = bridged.strokes.size - bridged.made.size
  for index, bridge in bridged.made {
    record = BridgeRecord { ..bridge_record(bridge), segment: drawn_count + index + 1 }
    add(line_for(index, json.encode(record)))
  }

  add("\n],\"blocked\":[")
  for index, each in bridged.blocked {
    record = BridgeRecord { ..bridge_record(each.bridge), by: numbered(each.by) }
    add(line_for(index, json.encode(record)))
  }

  add("\n],\"parts\":[")
  for index, members in bridged.parts {
    add(line_for(index, json.encode(PartRecord { segments: numbered(members) })))
  }

  write_dropped(bridged.strokes, sifted, add)
  add("\n]}\n")
}

// Leaves the last list open.
fn write_network<E>(strokes: [Stroke], built: Network, kept: [Size], add: fn([u8]) fails E) {
  add("\{\"pieces\":[")
  var written = 0
  for index in kept {
    for piece in built.chains[index].pieces() {
      add(line_for(written, json.encode(piece_record(index, strokes[index].layer, piece))))
      written += 1
    }
  }

  add("\n],\"junctions\":[")
  for index, junction in built.junctions {
    record = JunctionRecord {
      id: index + 1,
      at: junction.at.coordinates(),
      segments: numbered(junction.segments),
    }

    add(line_for(index, json.encode(record)))
  }

  add("\n],\"meetings\":[")
  for index, meeting in built.meetings {
    add(line_for(index, json.encode(meeting_record(meeting))))
  }

  add("\n],\"forbidden\":[")
  for index, each in built.forbidden {
    record = MeetingRecord { ..meeting_record(built.meetings[each.meeting]), layers: each.layers }
    add(line_for(index, json.encode(record)))
  }
}

// Leaves the last list open. It adds none if specks weren't looked for.
fn write_dropped<E>(strokes: [Stroke], sifted: Sifted, add: fn([u8]) fails E) {
  dropped = sifted.dropped else return
  add("\n],\"dropped\":[")
  for index, id in dropped {
    stroke = strokes[id]
    record = DroppedRecord {
      segment: id + 1,
      layer: stroke.layer,
      from: stroke.segment.start.point().coordinates(),
      to: stroke.segment.end.point().coordinates(),
    }

    add(line_for(index, json.encode(record)))
  }
}

// The record at `index` in a list, after the comma that ends the one before it.
fn line_for(index: Int, record: Str) -> Text {
  if index == 0 { "\n{record}" } else { ",\n{record}" }
}

fn numbered(indexes: [Size]) -> List<Int> { indexes.map(index => index + 1) }

fn piece_record(segment: Size, layer: Str, piece: Piece) -> PieceRecord {
  PieceRecord {
    segment: segment + 1,
    layer,
    from: piece.from.at.coordinates(),
    to: piece.to.at.coordinates(),
    from_junction: piece.from.junction.map(id => id + 1),
    to_junction: piece.to.junction.map(id => id + 1),
  }
}

fn meeting_record(meeting: Meeting) -> MeetingRecord {
  segments = numbered(meeting.segments)
  match meeting.place {
    :point(kind, at) => MeetingRecord { kind: kind.name, at: at.coordinates(), segments }
    :overlap(from, to) => MeetingRecord {
      kind: "overlap",
      from: from.coordinates(),
      to: to.coordinates(),
      segments,
    }
  }
}

fn bridge_record(bridge: Bridge) -> BridgeRecord {
  BridgeRecord {
    layer: bridge.stroke.layer,
    from: bridge.stroke.segment.start.point().coordinates(),
    to: bridge.stroke.segment.end.point().coordinates(),
    links: (bridge.source + 1, bridge.target + 1),
  }
}

pub fn summary(built: Network, sifted: Sifted) -> Text {
  network_totals(built, sifted.kept) + dropped_total(sifted)
}

fn network_totals(built: Network, kept: [Size]) -> Text {
  pieces = kept.sum(index => built.chains[index].cuts.size + 1)
  [
    kept.size.with_noun("segment", "segments"),
    pieces.with_noun("piece", "pieces"),
    built.junctions.size.with_noun("junction", "junctions"),
    built.meetings.size.with_noun("meeting", "meetings"),
    "{built.forbidden.size.with_commas()} forbidden",
  ].join(", ")
}

pub fn bridged_summary(bridged: Bridged, sifted: Sifted) -> Text {
  [
    network_totals(bridged.network, sifted.kept),
    bridged.made.size.with_noun("bridge", "bridges"),
    "{bridged.blocked.size.with_commas()} blocked",
    bridged.parts.size.with_noun("part", "parts"),
  ].join(", ") + dropped_total(sifted)
}

fn dropped_total(sifted: Sifted) -> Text {
  if sifted.dropped is some(dropped) { ", {dropped.size.with_commas()} dropped" } else { "" }
}
