// A build step, as a pipeline has it once every template is expanded.
import json { Json }

pub type Name = Text where 1 <= it.char_count() <= 100

// An output of the step with this name. Actions mean nothing to the catalog, so it doesn't know
// which outputs a step has.
pub data Reference { step: Name, output: Name }

pub type Value = text(Text) | reference(Reference)
pub Value is Json { tag = :untagged }

pub data Step { name: Name, action: Name, settings: Map<Name, Value> = Map() }
pub Step is Json
