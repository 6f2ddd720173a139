// Steps for the other tests to use.
import ./entries { Entry, Use }
import ./revising { ProposedStep }
import ./steps { Reference, Step, Value }
import ./templates { Binding, InnerReference, Slot, Template, TemplateStep }

// Reads a step such as "build make target=web source=fetch>tree", which is its name, its action and
// its settings. There, `source` refers to the output "tree" of the step "fetch".
pub fn step(line: Str) -> Step {
  words = line.words().list()
  var settings = Map<steps.Name, Value>()
  for word in words[2..] {
    (name, written) = word.cut('=')
    settings[name] = value(written else panic("a setting needs a value"))
  }

  Step { name: words[0], action: words[1], settings }
}

pub fn value(written: Str) -> Value {
  (text, rest) = written.cut('>')
  output = rest else return :text(text)
  :reference(Reference { step: text, output })
}

pub fn plain(listed: [Step]) -> List<Entry> { listed.map(one => Entry.step(one)) }

pub fn run(lines: [Str]) -> List<Step> { lines.map(line => step(line)) }

// Reads a step's name and its arguments, as in "build target=web".
pub fn binding(line: Str) -> Binding {
  (name, arguments) = line.cut(' ')
  Binding { name, arguments: step("{name} - {arguments else ""}").settings }
}

pub fn use(template_id: Int, lines: [Str]) -> Entry {
  :use(Use { template_id, steps: lines.map(line => binding(line)) })
}

// It fetches at a fixed depth, and builds what it fetched for any target.
pub fn fetch_and_build() -> Template {
  fetch = Map<steps.Name, Slot>.of_pairs([("depth", :fixed(:text("1")))])
  build = Map<steps.Name, Slot>.of_pairs([
    ("in", :inner(InnerReference { position: 0, output: "tree" })),
    ("target", :parameter),
  ])

  Template {
    steps: [
      TemplateStep { name: "fetch", action: "git", settings: fetch },
      TemplateStep { name: "build", action: "make", settings: build },
    ],
  }
}

// Reads a revision's steps, such as "1:build make target=? in=0>tree". That one was at position 1.
// Its `target` is a parameter, and `in` is an output of the new list's first step.
pub fn proposed(lines: [Str]) -> List<ProposedStep> {
  lines.map(line => {
    (head, rest) = line.cut(':')
    Step { name, action, settings } = step(rest else line)
    slots = Map.of(settings.keys(), setting => (copy setting, slot(settings[setting])))
    ProposedStep { was: head.to_int(), name, action, settings: slots }
  })
}

fn slot(written: Value) -> Slot {
  match written {
    :text("?") => :parameter
    :reference(to) if to.step.to_int() is some(position) =>
      :inner(InnerReference { position, output: to.output })
    else => :fixed(written)
  }
}
