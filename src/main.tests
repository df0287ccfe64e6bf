// Starts the real main on a simulated network and clock, and tests its options. The scenes that
// test what a student sees are in scenes/, with a file for each subject.
import server/scenarios { wait }
import ./known_groups
import ./scenes/students { receive, say }

const address = "127.0.0.1:8090"

fn with_unseeded_server(scene: fn()) { scenarios.run(main, settings: ["--listen", address], scene) }

pub fn with_seed(seed: u64, scene: fn()) {
  scenarios.run(main, settings: ["--listen", address, "--seed", "{seed}"], scene)
}

pub fn with_group(hidden: Str, scene: fn()) { with_seed(known_groups.named(hidden).seed, scene) }

// Most scenes use the D3 that this seed hides.
pub const d3_seed: u64 = known_groups.named("D3").seed

// How that D3 is shown at the end. f is the identity, a and d are turns, and b, c and g are flips.
pub const d3_table = """
    It was the dihedral group D3, the symmetries of a regular 3-gon.
    Row x, column y holds x*y.
    * | a b c d f g
    --+------------
    a | d g b f a c
    b | c f a g b d
    c | g d f b c a
    d | f c g a d b
    f | a b c d f g
    g | b a d c g f
  """

pub fn with_d3(scene: fn()) { with_seed(d3_seed, scene) }

// Like with_d3, for a scene that sends its own signals.
pub fn with_d3_process(scene: fn(scenarios.HostProcess)) {
  scenarios.run(main, autostart: false, () => {
    server = scenarios.start_command("--listen {address} --seed {d3_seed}")
    wait(1s)
    scene(server)
  })
}

test "without a seed, students get different groups" with scenarios {
  with_unseeded_server(() => {
    greetings = List.filled_by(20, i => receive("student-{i}"))
    expect Set.of(greetings).size > 1
  })
}

test "without a seed, a revealed table doesn't come round again" with scenarios {
  // A group of 12 has some 20 million tables or more. Small groups have so few that some repeat.
  var tables = List<Text>()
  with_unseeded_server(() => {
    for _ in 0..2 {
      for _ in 0..100 {
        farewell = say("ann", "reveal")
        if farewell.contains("a group of 12 ") { tables.push(farewell) }
        scenarios.close("ann")
      }

      scenarios.kill()
      scenarios.start([])
    }
  })

  expect tables.size >= 30
  expect Set.of(tables).size == tables.size
}

test "a bad option stops the server, which says why" with scenarios {
  (arguments, complaint) = each(
    ("", "--listen is needed"),
    ("--listen {address} --seed banana", "--seed has to be an integer"),
    ("--listen {address} --seed -1", "--seed is out of range"),
  )
  scenarios.run(main, autostart: false, () => {
    outcome = scenarios.run_command(arguments)
    expect outcome.exit_code == 2 and outcome.stdout == ""
    expect outcome.stderr.contains(complaint)
  })
}

test "a second copy on the same address stops, and exams on the first go on" with scenarios {
  with_d3(() => {
    _ = say("ann", "ask b b")
    outcome = scenarios.run_command("--listen {address}")
    expect outcome.exit_code == 1 and outcome.stdout == ""
    expect outcome.stderr.contains("the address is already in use")
    expect say("ann", "ask f a") == "answer: [2] f*a = a (6 questions left)"
  })
}
