// A program that uses the package. It puts jobs on as few machines as it can.

import fewest_bins { Problem, Reason, Verdict, pack }

data Job { name: Text, cores: Int, memory_gb: Int }

const measures: List<Text> = ["cores", "memory"]

const jobs: List<Job> = [
  Job { name: "database", cores: 6, memory_gb: 28 },
  Job { name: "replica", cores: 6, memory_gb: 28 },
  Job { name: "web", cores: 4, memory_gb: 4 },
  Job { name: "cache", cores: 1, memory_gb: 14 },
  Job { name: "search", cores: 5, memory_gb: 18 },
  Job { name: "builds", cores: 7, memory_gb: 20 },
  Job { name: "metrics", cores: 3, memory_gb: 16 },
  Job { name: "training", cores: 8, memory_gb: 96 },
]

// The package knows an item by its position in the list.
fn job(name: Str) -> Int {
  jobs.find_where(each => each.name == name) else panic("it's in `jobs`")
}

fn explain(reason: Reason) -> Text {
  match reason {
    :too_large(measure) => "it needs more {measures[measure]} than a machine has"
    :group_too_large(measure) => "its group needs more {measures[measure]} than a machine has"
    :group_marked_apart(a, b) => "{jobs[a].name} and {jobs[b].name} are both together and apart"
  }
}

table describe(verdict: Verdict) -> Str {
  :meets_bound     => "That meets the lower bound, so it's the fewest possible."
  :search_finished => "The search finished, so that's the fewest possible."
  :out_of_steps    => "The search was cut short, so fewer might do."
}

fn main() {
  packing = pack(Problem {
    capacity: [16, 64],
    items: jobs.map(each => [each.cores, each.memory_gb]),
    together: [(job("web"), job("cache"))],
    apart: [(job("database"), job("replica"))],
  })

  for number, bin in packing.bins {
    names = bin.items.map(item => jobs[item].name).join(", ")
    Console.print("Machine {number + 1}: {names} (spare: {bin.spare[0]} cores, {bin.spare[1]} GB)")
  }

  for entry in packing.unplaceable {
    Console.print("No machine for {jobs[entry.item].name}: {explain(entry.reason)}")
  }

  Console.print("{packing.bins.size} machines. {describe(packing.verdict)}")
}
