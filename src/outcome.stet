// Works out all that a run reports, in one shape whichever options it has.
import ./bridges { Blocked, Bridge, Bridged }
import ./joins { JoinTable }
import ./network { Network, Stroke }
import ./specks { Sifted }

pub data Outcome {
  strokes: List<Stroke>,  // the drawing's, and then those of any bridges
  network: Network,       // This still has the specks.
  sifted: Sifted,
  bridging: Bridging? = none,  // This is none if gaps weren't looked for.
}

pub data Bridging {
  made: List<Bridge>,
  blocked: List<Blocked>,
  parts_left: List<List<Size>>,  // the network's parts, without the specks
}

// The bridges are made first, so a short segment that one of them joins isn't a speck.
pub fn build(
  take drawing: List<Stroke>,
  rules: JoinTable,
  bridge: bridges.Reach?,
  drop_specks: specks.Length?,
) -> Outcome {
  drawn_count = drawing.size
  reach = bridge else {
    built = network.build(drawing, rules)
    return Outcome(drawing, drawn_count, built, drop_specks)
  }

  Bridged { strokes, network: built, made, blocked, parts } = bridges.build(drawing, rules, reach)
  var outcome = Outcome(strokes, drawn_count, built, drop_specks)
  outcome.bridging = Bridging { made, blocked, parts_left: outcome.sifted.parts_left(parts) }
  outcome
}

// The first `drawn_count` strokes are the drawing's, and only those can be specks.
fn Outcome.new(
  take strokes: List<Stroke>,
  drawn_count: Size,
  take built: Network,
  limit: specks.Length?,
) -> Outcome {
  proved require drawn_count <= built.chains.size

  sifted = specks.sift(strokes[..drawn_count], built, limit)
  Outcome { strokes, network: built, sifted }
}
