// Runs the real main on a simulated machine. These tests try the examples, and those in
// command_tests/ try the rest of the command, a topic to a file.
import server/scenarios { CommandResult, run_command, write_file }

const office: [u8] = embed "../examples/office.txt"
const office_output: [u8] = embed "../examples/office.out"
const fifty: [u8] = embed "../examples/fifty.txt"
const fifty_output: [u8] = embed "../examples/fifty.out"

// The machine has each example in a file of that name.
pub fn with_tool(scene: fn()) {
  scenarios.run(main, autostart: false, () => {
    write_file("office", office)
    write_file("fifty", fifty)
    scene()
  })
}

// The office example without its rounds, so that a test can add its own.
pub fn office_network() -> Text {
  (network, some(_)) = office.utf8_lossy().cut_text("\nround\n") else panic("it has a round")
  network
}

test "the examples print what's kept beside them" with scenarios {
  with_tool(() => {
    expect run_command("office") == CommandResult { stdout: office_output.utf8_lossy() }
    expect run_command("fifty") == CommandResult { stdout: fifty_output.utf8_lossy() }
  })
}

test "another seed changes the gossip, but not where the faults are found" with scenarios {
  with_tool(() => {
    output = run_command("fifty --seed {each(2, -3)}").stdout
    expect output != fifty_output.utf8_lossy()
    expect output.contains("Broken: pop1~pop2\n") and output.contains("Broken: rack1~mail\n")
    expect output.contains("No available probe can tell apart: pop2~pop3, pop3~edge\n")
  })
}
