// Puts a generated source through a chain of calls, and keeps track of what the original asked.
import brackets { Bracket, Source, harmonize }
import ./helpers { Layout, Ruler, Sample }

pub type Divisor = Int where 1 <= it <= 4

pub type Step = recode(Layout) | harmonize(Sample) | convert(Divisor)

pub data History { sample: Sample, steps: [Step?; 4] }

// `original_span` is in the original's units, and `scale` of those make one of this source's.
pub data Derived { source: Source, original_span: Bracket, scale: Int }

// Returns the original, and what it is after each step that isn't refused.
pub fn History.stages(self, ruler: Ruler) -> List<Derived> {
  original = ruler.source(@sample)
  var latest = Derived { source: original, original_span: original.scheme().span(), scale: 1 }
  var stages: List<Derived> = [latest]
  for step in @steps.filter_map(each => each) {
    latest = latest.after(step, ruler) catch _ { continue }
    stages.push(latest)
  }

  stages
}

// The stages whose ends are still on the ruler. Only one with no gaps has them after a conversion.
pub fn History.stages_on(self, ruler: Ruler) -> List<Derived> {
  @stages(ruler).filter(stage => stage.scale == 1 or ruler is :small | :around_zero)
}

fn Derived.after(self, step: Step, ruler: Ruler) -> Derived {
  match step {
    :recode(layout) => Derived { ..self, source: @source.recode(ruler.scheme(layout)) }
    :harmonize(other) => Derived {
      ..self,
      source: harmonize([ruler.source(other), @source]).sources[1],
    }
    :convert(divisor) => Derived {
      ..self,
      source: @source.to_larger_unit(divisor),
      scale: @scale * divisor,
    }
  }
}

// How many of the original's numbers in this unit were asked about. An open end has no limit.
fn Derived.asked_in(self, unit: Int) -> i128 {
  var first = i128(unit) * @scale, last = first + @scale - 1
  if @original_span.low() is some(low) { first = max(first, low) }
  if @original_span.high() is some(high) { last = min(last, high) }
  max(last - first + 1, 0)
}

pub fn Derived.was_asked(self, unit: Int) -> Bool { @asked_in(unit) > 0 }

pub fn Derived.was_wholly_asked(self, unit: Int) -> Bool { @asked_in(unit) == @scale }
