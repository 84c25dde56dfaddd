// Finds which of the strokes near an end are already connected to that end's own.
import ./box_tree { Bounds, Entry }
import ./joins { JoinTable }
import ./network { Stroke }

// A search along strokes that meet and may join. It only goes as far as it's asked to.
pub type Search {
  reached: Set<Size>,
  unexplored: List<Size>,  // These are reached, but what they lead to may still be waiting.
  waiting: List<Entry>,
}

// A chain may only go through `others`, and any strokes that are added later.
pub fn Search.new(source: Size, take others: List<Entry>) -> Search {
  Search { reached: Set.of([source]), unexplored: [source], waiting: others }
}

// Adds a stroke that's known to be connected.
pub fn Search.add(edit self, id: Size) {
  _ = @reached.add(id)
  @unexplored.push(id)
}

pub fn Search.reaches(edit self, target: Size, strokes: [Stroke], rules: JoinTable) -> Bool {
  while not @reached.has(target) {
    from = @unexplored.pop() else return false
    @explore(from, strokes, rules)
  }

  true
}

fn Search.explore(edit self, from: Size, strokes: [Stroke], rules: JoinTable) {
  stroke = strokes[from]
  bounds = Bounds.of(stroke.segment)
  var at = 0
  while at < @waiting.size {
    if @waiting[at].bounds.touches(bounds) and joins(stroke, strokes[@waiting[at].id], rules) {
      @add(@waiting.swap_remove(at).id)
    } else {
      at += 1
    }
  }
}

fn joins(a: Stroke, b: Stroke, rules: JoinTable) -> Bool {
  rules.may_join(a.layer, b.layer) and a.segment.meets(b.segment)
}
