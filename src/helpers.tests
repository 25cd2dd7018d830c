import ./parts_list { Job }

// Reads a parts list whose lines are separated by semicolons.
pub fn job_of(lines: Str) -> Job {
  parts_list.parse(lines.replace("; ", "\n")) catch e { panic("{e.messages.join("\n")}") }
}
