// Helpers for tests: reads a full diagnosis back from its words, so that a test can check what a
// user sees. A line or a name that it doesn't know is a panic.
import ../topology { LinkId, ProbeId, SiteId, Topology }

pub data PrintedFault {
  is_certain: Bool,                        // "Broken", and not just "Likely broken"
  is_unconfirmed: Bool = false,            // "Unconfirmed" in place of "Broken"
  explanations: List<List<List<LinkId>>>,  // In each, one link of every list is broken.
  other_suspects: List<LinkId> = [],
  failures: List<ProbeId> = [],
  lookalikes: List<List<LinkId>> = [],
  cannot_narrow: Bool = false,
  out_of_reach: List<ProbeId> = [],
  unfinished: List<ProbeId> = [],
}

pub data Printout {
  reports: Text = "",
  recovered: List<ProbeId> = [],
  out: List<SiteId> = [],
  partly_out: List<SiteId> = [],
  maybe_out: List<SiteId> = [],
  has_no_failure: Bool = false,
  has_none_left: Bool = false,
  faults: List<PrintedFault> = [],
  contradictions: List<(ProbeId, List<ProbeId>)> = [],
  masked: List<LinkId> = [],
  missing: List<ProbeId> = [],
}

pub fn Printout.new(text: Str, topology: Topology) -> Printout {
  var printout = Printout {}
  for line in unwrapped(text) {
    (label, rest) = line.trim().cut_text(": ")
    printout.read_line(label, rest else "", topology)
  }

  printout
}

// A line is indented by at most two more spaces than the one before, and a wrapped row by four.
pub fn unwrapped(text: Str) -> List<Text> {
  var lines = List<Text>()
  for row in text.lines() {
    if edit lines.last() is some(line) and indent_of(row) == indent_of(line) + 4 {
      line.add(" {row.trim()}")
    } else {
      lines.push(row)
    }
  }

  lines
}

fn indent_of(row: Str) -> Int { row.size - row.trim_start().size }

fn Printout.read_line(edit self, label: Str, rest: Str, topology: Topology) {
  match label {
    "Reports" => @reports = rest
    "No failure was reported." => @has_no_failure = true
    "Failed, then passed" => @recovered += probes_in(rest, topology)
    "Out of service" => @out += sites_in(rest, topology)
    "Partly out of service" => @partly_out += sites_in(rest, topology)
    "May be out of service" => @maybe_out += sites_in(rest, topology)
    "No failure remains." => @has_none_left = true
    "Broken" | "Unconfirmed" => {
      links = links_in(rest.trim_prefix("at least one of "), ", ", topology)
      if links.size > 1 and not rest.starts_with("at least one of ") { panic("which of {rest}?") }
      @faults.push(PrintedFault {
        is_certain: true,
        is_unconfirmed: label == "Unconfirmed",
        explanations: [[links]],
      })
    }
    "Likely broken" => @faults.push(PrintedFault {
      is_certain: false,
      explanations: [explanation_in(rest, topology)],
    })
    "Contradiction" => {
      (failed, some(passed)) = rest.cut_text(
        " failed, but all its links are on paths that passed: "
      ) else panic("a contradiction names what passed")
      @contradictions.push((probes_in(failed, topology)[0], probes_in(passed, topology)))
    }
    "Not cleared, but not needed to explain a failure" => @masked += links_in(rest, ", ", topology)
    "Never arrived, so not counted" => @missing += probes_in(rest, topology)
    else => {
      edit fault = @faults.last() else panic("'{label}' is about no fault")
      fault.read_line(label, rest, topology)
    }
  }
}

fn PrintedFault.read_line(edit self, label: Str, rest: Str, topology: Topology) {
  match label {
    "Or" => @explanations.push(explanation_in(rest, topology))
    "Other suspects" => @other_suspects += links_in(rest, ", ", topology)
    "No available probe can tell apart" => @lookalikes.push(links_in(rest, ", ", topology))
    "No available probe can narrow this down." => @cannot_narrow = true
    "Could narrow it down, but out of reach" => @out_of_reach += probes_in(rest, topology)
    "Could narrow it down, but the round ended first" => @unfinished += probes_in(rest, topology)
    else => if label.starts_with("Explains ") {
      @failures += probes_in(rest, topology)
      if label != "Explains {@failures.size.with_noun("failure", "failures")}" { panic("{label}?") }
    } else if not label.ends_with(" of the same size.") {
      panic("no line begins with '{label}'")
    }
  }
}

pub fn PrintedFault.suspects(self) -> List<LinkId> {
  Set.of(@explanations.join([]).join([]) + @other_suspects).keys().sorted()
}

fn explanation_in(words: Str, topology: Topology) -> List<List<LinkId>> {
  words.split_text(" and ")
    .map(part => links_in(part.trim_chars("(").trim_chars(")"), " or ", topology))
}

fn sites_in(names: Str, topology: Topology) -> List<SiteId> {
  names.split_text(", ").map(name => {
    topology.sites.find_where(site => site == name) else panic("no site is named {name}")
  })
}

fn links_in(names: Str, separator: Str, topology: Topology) -> List<LinkId> {
  known = List.filled_by(topology.links.size, link => topology.link_name(link))
  names.split_text(separator).map(name => known.find(name) else panic("no link is named {name}"))
}

fn probes_in(names: Str, topology: Topology) -> List<ProbeId> {
  names.split_text(", ").map(name => {
    topology.probes.find_where(probe => probe.name == name) else panic("no probe is named {name}")
  })
}
