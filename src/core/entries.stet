// A pipeline as it's written and stored, which is a list of entries.
import json { Json }
import ./steps { Step }

pub type Entry = step(Step)
pub Entry is Json { tag = :member("type") }

pub type Entries = distinct List<Entry>
pub Entries is Json { is_saved = true }

pub fn expand(entries: [Entry]) -> List<Step> {
  entries.map(entry => match entry {
    :step(step) => copy step
  })
}
