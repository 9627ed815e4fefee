// What has been taken from teammates' files, and which rows Take all passes over so as to keep it.
// A file is known by its position in Share.
import ./device { Device }
import ./differences { Difference }
import ./joining { Join, Joining }
import ./remark { Remark }
import ./review { Review }
import ./screen { Screen, component_of }

// One thing about a remark that a row can change.
type Aspect = words | element | severity | ticked(Device) | status(Device)

const wording_aspects: List<Aspect> = [
  :words, :element, :severity, :ticked(:phone), :ticked(:tablet), :ticked(:desktop),
]

const all_aspects: List<Aspect> =
  wording_aspects + [:status(:phone), :status(:tablet), :status(:desktop)]

fn agree_on(aspect: Aspect, a: Remark, b: Remark) -> Bool {
  match aspect {
    :words => a.text.trim() == b.text.trim()
    :element => a.element == b.element
    :severity => a.severity == b.severity
    :ticked(device) => (a.status.on(device) == :unaffected) == (b.status.on(device) == :unaffected)
    :status(device) => a.status.on(device) == b.status.on(device)
  }
}

type Source { file: Int, version: Remark }

// By a remark's id, where each aspect of it was last taken from, and which file last joined it.
pub type Taken { aspects: Map<(Text, Aspect), Source> = Map(), joined_by: Map<Text, Int> = Map() }

pub fn Taken.new() -> Taken { Taken {} }

pub fn Taken.note(edit self, file: Int, row: Difference) {
  brought: List<Aspect> = match row {
    :edited(_, _) => wording_aspects
    :resolved_or_reopened(_, _, device) => [:status(device)]
    :deleted(_) => all_aspects
  }

  version = row.theirs()
  for aspect in brought { @aspects[(version.id, aspect)] = Source { file, version } }
}

pub fn Taken.note_join(edit self, file: Int, join: Join) {
  for id in join.ids { @joined_by[id] = file }
}

// It was taken from some other file than this one, and hasn't been changed since.
fn Taken.is_from_another(self, file: Int, ours: Remark, aspect: Aspect) -> Bool {
  source = @aspects.get((ours.id, aspect)) else return false
  source.file != file and agree_on(aspect, ours, source.version)
}

// A join still counts when some of its remarks have left it.
fn Taken.is_join_from_another(self, file: Int, ours: Join) -> Bool {
  ours.ids.count(id => @joined_by.get(id) is some(other) and other != file) >= 2
}

pub fn Taken.passes_over(
  self,
  file: Int,
  screens: [Screen],
  here: Review,
  row: Difference,
) -> Bool {
  match row {
    :edited(ours, theirs) => {
      var after = copy ours
      after.revise(theirs.wording())
      is_separated = component_of(screens, ours.element) != component_of(screens, theirs.element)
      @is_undone_by(file, ours, after)
        or (is_separated
          and here.join_of(ours.id) is some(join)
          and @is_join_from_another(file, join))
    }
    :resolved_or_reopened(ours, _, device) => @is_from_another(file, ours, :status(device))
    :deleted(_) => false
  }
}

fn Taken.is_undone_by(self, file: Int, ours: Remark, after: Remark) -> Bool {
  all_aspects.any(
    aspect => @is_from_another(file, ours, aspect) and not agree_on(aspect, ours, after)
  )
}

pub fn Taken.passes_over_join(self, file: Int, row: Joining) -> Bool {
  row.altered.any(ours => @is_join_from_another(file, ours))
}
