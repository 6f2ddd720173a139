// Steps for the other tests to use.
import ./entries { Entry }
import ./steps { Reference, Step, Value }

// Reads a step such as "build make target=web source=fetch>tree", which is its name, its action and
// its settings. There, `source` refers to the output "tree" of the step "fetch".
pub fn step(line: Str) -> Step {
  words = line.words().list()
  var settings = Map<steps.Name, Value>()
  for word in words[2..] {
    (name, written) = word.cut('=')
    settings[name] = value(written else panic("a setting needs a value"))
  }

  Step { name: words[0], action: words[1], settings }
}

pub fn value(written: Str) -> Value {
  (text, rest) = written.cut('>')
  output = rest else return :text(text)
  :reference(Reference { step: text, output })
}

pub fn plain(run: [Step]) -> List<Entry> { run.map(one => Entry.step(one)) }
