// Runs the real main on a simulated machine. These tests try the examples, and those in
// command_tests/ try the rest of the command, a topic to a file.
import server/scenarios { CommandResult, run_command, write_file }

const readme: [u8] = embed "../README.md"
const small: [u8] = embed "../examples/small.txt"
const short_outage: [u8] = embed "../examples/short-outage.txt"
const office: [u8] = embed "../examples/office.txt"
const office_output: [u8] = embed "../examples/office.out"
const fifty: [u8] = embed "../examples/fifty.txt"
const fifty_output: [u8] = embed "../examples/fifty.out"

// The machine has each example in a file of that name.
pub fn with_tool(scene: fn()) {
  scenarios.run(main, autostart: false, () => {
    write_file("small", small)
    write_file("short-outage", short_outage)
    write_file("office", office)
    write_file("fifty", fifty)
    scene()
  })
}

// The office example without its rounds, so that a test can add its own.
pub fn office_network() -> Text {
  (network, some(_)) = office.utf8_lossy().cut_text("\nround\n") else panic("it has a round")
  network
}

test "the examples print what's kept beside them" with scenarios {
  with_tool(() => {
    expect run_command("office") == CommandResult { stdout: office_output.utf8_lossy() }
    expect run_command("fifty") == CommandResult { stdout: fifty_output.utf8_lossy() }
  })
}

// Whether README.md has this text as a block of its own.
fn readme_shows(text: Str) -> Bool {
  block = text.lines().map(line => if line.is_empty() { "" } else { "    {line}" }).join("\n")
  readme.contains("\n\n{block}\n\n")
}

test "the examples in README.md run as shown" with scenarios {
  with_tool(() => {
    expect readme_shows(small.utf8_lossy())
    expect readme_shows(run_command("small").stdout)

    expect run_command("short-outage").stdout.contains("    Broken: switch~web\n")
    expect readme_shows(run_command("short-outage --recheck 10").stdout)

    impact = run_command("office --impact").stdout.lines().map(line => "{line}")
    at = impact.find_last_where(line => line.contains("Diagnosis by")) else panic("it has one")
    expect readme_shows(impact[at..at + 3].join("\n"))
  })
}

test "another seed changes the gossip, but not where the faults are found" with scenarios {
  with_tool(() => {
    output = run_command("fifty --seed {each(2, -3)}").stdout
    expect output != fifty_output.utf8_lossy()
    expect output.contains("Broken: pop1~pop2\n") and output.contains("Broken: rack1~mail\n")
    expect output.contains("No available probe can tell apart: pop2~pop3, pop3~edge\n")
  })
}
