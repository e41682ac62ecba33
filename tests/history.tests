// Puts a generated source through a chain of calls, and keeps track of what the original asked.
import brackets { Bracket, Source, harmonize }
import ./helpers { Layout, Ruler, Table }

pub type Step = recode(Layout) | harmonize(Table)

pub data History { sample: Table, steps: [Step?; 4] }

// `asked` is the range of the original's rows.
pub data Derived { source: Source, asked: Bracket }

// Returns the original, and what it is after each step that isn't refused.
pub fn History.stages(self, ruler: Ruler) -> List<Derived> {
  original = ruler.source(@sample)
  var latest = Derived { source: original, asked: original.scheme().span() }
  var stages: List<Derived> = [latest]
  for step in @steps.filter_map(each => each) {
    latest = latest.after(step, ruler) catch _ { continue }
    stages.push(latest)
  }

  stages
}

fn Derived.after(self, step: Step, ruler: Ruler) -> Derived {
  match step {
    :recode(layout) => Derived { ..self, source: @source.recode(ruler.scheme(layout)) }
    :harmonize(other) => Derived {
      ..self,
      source: harmonize([ruler.source(other), @source]).sources[1],
    }
  }
}

pub fn Derived.was_asked(self, number: Int) -> Bool { @asked.has(number) }
