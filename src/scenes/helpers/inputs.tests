// Steps that several scenes put in pipelines or revisions.
import /src/core/entries { Entry }
import /src/core/samples { plain, run, step }
import /src/core/steps { Step }

// ## For pipelines

pub const web_steps: [Str] = [
  "fetch git depth=1",
  "build make in=fetch>tree target=web",
  "pack tar in=build>binary",
]

pub const api_steps: [Str] = [
  "pick choose",
  "get git depth=1",
  "compile make target=pick>name in=get>tree",
]

pub fn service_steps(target: Str) -> List<Step> {
  run(["fetch git depth=1", "build make in=fetch>tree target={target}"])
}

pub fn numbered_steps(count: Size) -> List<Entry> {
  plain(List.filled_by(count, i => step("s{i} make")))
}

// ## For revisions of the template in the catalog `shared_template`

pub const fetch: Str =
  `{"was": 0, "name": "fetch", "action": "git", "settings": {"depth": {"fixed": "1"}}}`

pub const build: Str = `
  {"was": 1, "name": "build", "action": "make", "settings": {"target": "parameter",
    "in": {"inner": {"position": 0, "output": "tree"}}, "registry": {"fixed": "new"}}}
  `

pub const scan: Str = `
  {"name": "scan", "action": "trivy",
    "settings": {"src": {"inner": {"position": 0, "output": "tree"}}}}
  `

pub const bazel: Str = `{"name": "build", "action": "bazel", "settings": {}}`

// ## For revisions of a template that was extracted from `service_steps`

// It keeps both steps, and fixes the depth at "9".
pub const deeper: [Str] = [
  `{"was": 0, "name": "fetch", "action": "git", "settings": {"depth": {"fixed": "9"}}}`,
  `
    {"was": 1, "name": "build", "action": "make", "settings": {"target": "parameter",
      "in": {"inner": {"position": 0, "output": "tree"}}}}
    `,
]
